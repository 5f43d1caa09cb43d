import test_tabs { css, open_tab }
import ./steps { hear_out, look_in }

with test_tabs

test "the rules are settled one by one, and the one being asked about stands out" {
  tab = open_tab("/callers/priya")
  expect tab.texts(css(".path-rule .badge")) == ["May run", "May run", "May run"]
  expect tab.texts(css(".is-asked strong")) == ["Company news"]
  tab.click("everyone@")
  tab.type("Sender", "Noor")
  tab.press("enter")
  expect tab.texts(css(".path-rule .badge")) == ["Runs", "Hidden by a stop", "Hidden by a stop"]
}

test "the stop rule is marked as responsible, and not the rule that it hid" {
  tab = open_tab("/tickets/102")
  hear_out(tab)
  expect tab.texts(css(".path-rule .badge"))
    == ["May run", "May run", "Doesn’t match", "Doesn’t match"]
  look_in(tab, "Billing › Large files", true)
  expect tab.texts(css(".path-rule .badge")) == ["Runs", "Hidden by a stop"]
  expect tab.texts(css(".path-rule.is-blamed strong")) == ["Park big files"]
}

test "a rule that's skipped by its mailbox's forwarding isn't said to miss" {
  tab = open_tab("/settings/dana")
  tab.type("Forward everything to", "sam@")
  tab.click("Keep a copy")
  tab.click("Take a call from Dana")
  expect tab.texts(css(".path-rule .badge")) == ["Doesn’t run"]
}
