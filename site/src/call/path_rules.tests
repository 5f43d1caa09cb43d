import test_tabs { css, open_tab }
import ../demo/variants { unfiltered }
import ./page
import ./steps { enter, hear_out, look_in, open_with }

with test_tabs

test "the rules are settled one by one, and the one being asked about stands out" {
  tab = open_tab("/callers/priya")
  expect page.rule_badges(tab) == List.filled(5, Text("May run"))
  expect tab.texts(css(".is-asked strong")) == ["Company news"]
  tab.click("everyone@")
  tab.type("Sender", "Noor")
  tab.press("enter")
  expect page.rule_badges(tab) == ["Runs", "Hidden by a stop", "Hidden by a stop"]
}

test "the stop rule is marked as responsible, and not the rule that it hid" {
  tab = open_tab("/tickets/102")
  hear_out(tab)
  expect page.rule_badges(tab) == [
    "Doesn’t match", "Doesn’t match", "No effect", "May run", "May run", "Doesn’t match",
    "Doesn’t match",
  ]
  look_in(tab, "Billing › Large files", true)
  expect page.rule_badges(tab)
    == ["Doesn’t match", "Doesn’t match", "No effect", "Runs", "Hidden by a stop"]
  expect tab.texts(css(".path-rule.is-blamed strong")) == ["Park big files"]
}

test "a rule that's skipped by its mailbox's forwarding isn't said to miss" {
  tab = open_tab("/settings/dana")
  tab.type("Forward everything to", "sam@")
  tab.click("Keep a copy")
  tab.click("Take a call from Dana")
  expect page.rule_badges(tab) == ["May run", "May run", "Doesn’t run"]
}

test "the filter's first match hides its later rules, and is marked as responsible" {
  tab = open_tab("/callers/sam")
  expect tab.texts(css(".is-asked strong")) == ["Fake password resets"]
  enter(tab, "Sender", "anyone")
  enter(tab, "Subject", "Free password check")
  tab.click("It’s in Quarantine")
  expect page.rule_badges(tab) == ["Runs", "Hidden by one above"]
  expect tab.texts(css(".path-rule.is-blamed p"))
    == ["If the subject contains “password”, quarantine it."]
}

test "a blocked entry comes before the rules that it skips, and is marked as responsible" {
  tab = open_tab("/tickets/110")
  expect page.rule_badges(tab)[2] == "May apply"
  hear_out(tab)
  look_in(tab, "Billing › Junk", true)
  expect page.rule_badges(tab)[2..] == ["Applies", "Doesn’t run", "Doesn’t run"]
  expect tab.texts(css(".path-rule.is-blamed strong")) == ["Blocked: cafelumen.example"]
}

test "an entry that asks for the sender stands out, and says why" {
  tab = open_with(unfiltered(), "/callers/invoices")
  expect tab.texts(css(".is-asked strong")) == ["Blocked: cafelumen.example"]
  expect page.reason(tab) == ["It matters whether it’s from Billing’s blocked cafelumen.example."]
}
