import random
import test_tabs { css, open_tab }
import ../call/page
import ../call/steps { enter, open_with }
import ../demo/harbor_finch { at, original }
import ../demo/variants { everything_to_sam }
import ../mail/office { rule }
import ../mail/rules { Rule }

with test_tabs

test "a new rule is previewed, saved last, and then asked about on a call" {
  tab = open_tab("/settings/owen")
  tab.click("Add a rule")
  tab.type("Name", "Tasting")
  tab.type("Condition 1: phrase", "CUPPING")
  tab.click("Add a condition")
  tab.type("Condition 2: if or unless", "Unless")
  tab.type("Condition 2: test", "it’s from")
  tab.type("Condition 2: value", "Elif Kaya")
  tab.type("Folder", "Lab")
  expect tab.texts(css(".impact li")) == ["Cupping scores for the new lots"]
  tab.click("Save the rule")
  expect tab.texts(css(".rule p"))
    == ["If the subject contains “cupping”, unless it’s from Elif Kaya, move it to Lab."]

  tab.click("Take a call from Owen")
  enter(tab, "Sender", "Dana Okafor")
  expect page.reason(tab) == ["Owen’s rule 1, “Tasting”, depends on the subject."]
}

test "a rule can be for any address, or for someone who's picked by name" {
  tab = open_tab("/settings/marcus")
  tab.click("Edit Bank mail")
  tab.type("Condition 1: test", "it’s from")
  enter(tab, "Condition 1: value", "loans")
  expect tab.texts(css("dialog .alert"))
    == ["An address needs one @, with text on both sides and no spaces."]
  enter(tab, "Condition 1: value", " Lind@Postbox.example")
  expect tab.texts(css(".rule p"))[0] == "If it’s from lind@postbox.example, move it to Bank."

  tab.click("Edit Bank mail")
  enter(tab, "Condition 1: value", "greta")
  tab.click("Save the rule")
  expect tab.texts(css(".rule p"))[0] == "If it’s from Greta Lind, move it to Bank."
}

test "a half-filled rule isn't saved, and canceling forgets it" {
  tab = open_tab("/settings/owen")
  tab.click("Add a rule")
  tab.type("Name", "Half")
  tab.click("Save the rule")
  expect tab.texts(css("dialog .alert")) == ["Fill in each condition, or remove it."]
  tab.click("Remove condition 1")
  expect tab.texts(css("dialog .alert")) == ["Name the folder to move it to."]
  tab.click("Cancel")
  expect tab.count(css(".rule")) == 0
  tab.click("Add a rule")
  expect tab.value("Name") == ""
}

test "an edit lands on its own rule, even if another tab has deleted the one above" {
  tab = open_tab("/settings/priya")
  tab.click("Edit Shop offers")
  tab.click("Stop, and run no later rules")
  open_tab("/settings/priya").click("Delete From the boss")
  tab.click("Save the rule")
  expect tab.texts(css(".rule strong")) == ["1. Shop offers", "2. Company news"]
  expect tab.texts(css(".rule p"))[0]
    == "If the subject contains “sale”, move it to Promotions, and stop."
}

test "a deleted rule comes back where it was, even from another screen" {
  tab = open_tab("/settings/priya")
  tab.click("Delete Shop offers")
  expect tab.texts(css(".rule strong")) == ["1. From the boss", "2. Company news"]
  tab.click("marcus@")
  tab.click("Undo")
  tab.click("priya@")
  expect tab.texts(css(".rule strong")) == ["1. From the boss", "2. Shop offers", "3. Company news"]
}

test "two deleted rules come back in their order, even if the first is undone first" {
  tab = open_tab("/settings/priya")
  tab.click("Delete From the boss")
  tab.click("Delete Shop offers")
  tab.click(css("[data-kind]:last-child button", text: "Undo"))
  tab.click("Undo")
  expect tab.texts(css(".rule strong")) == ["1. From the boss", "2. Shop offers", "3. Company news"]
}

test "however deletions and undos are mixed, the rules that are left keep their order" {
  set_time_limit(120s)
  var rng = random.new(each(0..8)), company = original
  names = List.filled_by(4, _ => "Rule {rng.below(4)}")
  company.known_mailbox(at("sam")).rules =
    names.map(name => Rule { ..rule([], :move("Old")), name })
  tab = open_with(company, "/settings/sam")

  // These are positions in the original list. The newest toast is the first.
  var kept = List.filled_by(names.size, position => position), toasts = List<Int>()
  for _ in 0..10 {
    step = rng.below(names.size)
    if step < kept.size {
      tab.click(css(".rules li:nth-child({step + 1}) [data-tip=Delete]"))
      toasts.insert(0, kept.remove(step))
    } else {
      tab.click(css("[data-kind]:nth-child({step - kept.size + 1}) button", text: "Undo"))
      kept.push(toasts.remove(step - kept.size))
      kept.sort()
    }

    expect tab.texts(css(".rule strong"))
      == List.filled_by(kept.size, i => "{i + 1}. {names[kept[i]]}")
  }
}

test "undoing a deletion after a reset doesn't double the rule" {
  tab = open_tab("/settings/priya")
  tab.click("Delete Shop offers")
  tab.click("Reset the company")
  tab.click("Put them back")
  tab.click("Undo")
  expect tab.count(css(".rule")) == 3
}

test "an edit that would move every sample lists them all" {
  tab = open_with(everything_to_sam(), "/settings/sam")
  tab.click("Edit Put off")
  tab.type("Folder", "Never")
  expect tab.texts(css(".impact strong")) == ["Saving would move 36 of the 36 sample messages."]
  expect tab.texts(css(".impact li")) == samples.map(sample => sample.subject.line)
}

test "a filter rule is written with the same conditions, previewed, and saved last" {
  tab = open_tab("/settings/filter")
  tab.click("Add a rule")
  expect not tab.is_visible("Stop, and run no later rules")
  tab.type("Name", "Customs")
  tab.type("Condition 1: test", "it’s from")
  tab.type("Condition 1: value", "Northstar Customs Desk")
  expect tab.texts(css(".impact li")) == ["Entry summary for container 4410"]
  tab.click("Save the rule")
  expect tab.texts(css(".rule p"))[2] == "If it’s from Northstar Customs Desk, quarantine it."

  tab.click("Edit Customs")
  tab.type("Action", "mark it as junk")
  tab.click("Save the rule")
  tab.reload()
  expect tab.texts(css(".rule p"))[2..] == ["If it’s from Northstar Customs Desk, mark it as junk."]
  expect tab.texts(css(".admin nav a:has(small)")) == ["Filter changed"]
}

test "a filter that's emptied stays empty, and a deleted filter rule can come back" {
  tab = open_tab("/settings/filter")
  for step in ["Delete Fake password resets", "Undo"] { tab.click(step) }
  expect tab.is_disabled("Reset the company")

  for step in ["Delete Fake password resets", "Delete Too good to be true"] { tab.click(step) }
  tab.reload()
  expect tab.is_visible("The filter has no rules.")
  for step in ["Reset the company", "Put them back"] { tab.click(step) }
  expect tab.texts(css(".rule strong")) == ["1. Fake password resets", "2. Too good to be true"]
}
