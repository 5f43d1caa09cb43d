import test_tabs { BrowserTab, css, open_tab }
import ./call/steps { hear_out, look_in }

with test_tabs

fn fix_priyas() -> BrowserTab {
  tab = open_tab("/tickets/101")
  hear_out(tab)
  look_in(tab, "Priya › Promotions", true)
  tab.click("Apply this fix")
  tab
}

test "a reload keeps the notes, the conclusion and the Undo, and the settings still count" {
  tab = fix_priyas()
  tab.reload()
  notes: List<Text> = ["Not known", "Inês Duarte", "“Wholesale order for February”", "It’s there"]
  expect tab.texts(css(".notes strong")) == notes
  expect tab.texts(css("#step")) == ["A rule moved it to Promotions"]
  tab.click("Undo the fix")
  tab.visit("/settings/priya")
  expect tab.texts(css(".rule p"))[1] == "If the subject contains “sale”, move it to Promotions."

  tab.click("dana@")
  tab.click("Job boards is on")
  tab.visit("/tickets/101")
  tab.reload()
  expect tab.texts(css(".notes strong")) == notes[..3] and tab.count(css(".folders li")) == 2
  expect tab.is_visible("The settings have changed, so the folders need another look.")
}

test "a reload keeps the explanation that a fix was applied for" {
  tab = open_tab("/callers/marcus")
  for step in [
    "marcus@",
    "Don’t know",
    "Don’t know",
    "It’s in Marcus › Bank",
    "Explanation 2",
    "Apply this fix",
  ] {
    tab.click(step)
  }

  tab.reload()
  expect tab.texts(css(".culprit strong")) == ["Marcus’s rule 1, “Bank mail”"]
  expect tab.is_visible("Undo the fix")
}

test "“Start over” clears one call for good, and a reset clears them all" {
  tab = fix_priyas()
  tab.click("Next ticket")
  hear_out(tab)
  tab.click("Start over")
  tab.reload()
  expect tab.count(css(".notes")) == 0
  tab.visit("/tickets/101")
  expect tab.count(css(".notes li")) == 4

  for step in ["Settings", "Reset the company", "Put them back"] { tab.click(step) }
  tab.visit("/tickets/101")
  tab.reload()
  expect tab.count(css(".notes")) == 0
}
