import random
import test_tabs { BrowserTab, css, open_tab }
import ./call/page
import ./call/steps { enter, give_words, hear_out, look_in, solve }
import ./mail/random_office { pick }

with test_tabs

fn fix_priyas() -> BrowserTab {
  tab = solve(101, "Priya › Promotions")
  tab.click("Apply this fix")
  tab
}

test "a reload keeps the notes, the conclusion and the Undo, and the settings still count" {
  tab = fix_priyas()
  tab.reload()
  notes: List<Text> = ["Not known", "Inês Duarte", "“Wholesale order for February”", "It’s there"]
  expect page.notes(tab) == notes
  expect page.heading(tab) == ["A rule moved it to Promotions"]
  tab.click("Undo the fix")
  tab.visit("/settings/priya")
  expect tab.texts(css(".rule p"))[1] == "If the subject contains “sale”, move it to Promotions."

  tab.click("dana@")
  tab.click("Job boards is on")
  tab.visit("/tickets/101")
  tab.reload()
  expect page.notes(tab) == notes[..3] and page.places(tab).size == 2
  expect tab.is_visible("The settings have changed, so the folders need another look.")
}

test "a reload keeps the explanation that a fix was applied for" {
  tab = open_tab("/callers/marcus")
  for step in [
    "marcus@",
    "Don’t know",
    "Don’t know",
    "It’s in Marcus › Bank",
    "Explanation 2",
    "Apply this fix",
  ] {
    tab.click(step)
  }

  tab.reload()
  expect page.blamed(tab) == ["Marcus’s rule 1, “Bank mail”"]
  expect tab.is_visible("Undo the fix")
}

test "“Start over” clears one call for good, and a reset clears them all" {
  tab = fix_priyas()
  tab.click("Next ticket")
  hear_out(tab)
  tab.click("Start over")
  tab.reload()
  expect tab.count(css(".notes")) == 0
  tab.visit("/tickets/101")
  expect page.notes(tab).size == 4

  for step in ["Settings", "Reset the company", "Put them back"] { tab.click(step) }
  tab.visit("/tickets/101")
  tab.reload()
  expect tab.count(css(".notes")) == 0
}

const senders: List<Text> = ["ines", "anyone", "Loans@tidewaterbank.example"]
const subjects: List<Text> = ["Wholesale \"invoice\"", "Statement ✓"]

// Presses any of the call's buttons, or now and then changes the settings from another tab.
fn take_a_step(tab: BrowserTab, other: BrowserTab, edit rng: random.Rng) {
  if rng.below(10) == 0 { return other.click("Job boards is on") }
  if tab.count(css("[aria-label=Sender]")) == 1 and rng.below(3) > 0 {
    return enter(tab, "Sender", pick(edit rng, senders))
  }

  if tab.count(css("[aria-label=Subject]")) == 1 and rng.below(2) == 0 {
    subject = pick(edit rng, subjects)
    return if rng.below(2) == 0 { enter(tab, "Subject", subject) } else { give_words(tab, subject) }
  }

  if rng.below(6) == 0 and tab.is_visible("Give the address") {
    tab.click("Give the address")
    return tab.click(pick(edit rng, tab.texts(css(".addresses button"))))
  }

  forward = tab.texts(
    css(
      ".step footer button, .step .choices:not(.others) button, [role=tab], .preview button, .applied button"
    )
  ) + page.places(tab).flat_map(it => ["It’s in {it}", "It isn’t in {it}"])
  if forward.is_empty() { return tab.click("Start over") }
  if rng.below(8) == 0 and tab.is_visible("Change") {
    return tab.click(css(".notes li:first-child button"))
  }

  tab.click(pick(edit rng, forward))
}

test "whatever has been done on a call, a reload changes nothing that it shows" {
  set_time_limit(120s)
  name = each("marcus", "priya", "tomas", "dana", "elif")
  var rng = random.new(name.size + Int(name[0]))
  (other, tab) = (open_tab("/settings/dana"), open_tab("/callers/{name}"))

  // It goes on for a little after a fix, which may be undone or outdated.
  var steps_left = 4, has_fixed = false
  while steps_left > 0 {
    take_a_step(tab, other, edit rng)
    if tab.is_visible("Fix applied") { has_fixed = true }
    if has_fixed { steps_left -= 1 }
    before = tab.texts(css("main"))
    tab.reload()
    expect tab.texts(css("main")) == before
  }
}

test "a kept call that can't be read starts afresh, and the others stay" {
  (whole, damaged) = each<(Text, Text)>(
    ("answers", "answer"),
    (`position\":1`, `position\":7`),
    (`mailbox\":\"priya`, `mailbox\":\"nobody`),
    (`{\"unknown\":\"address\"}`, `{\"address\":\"gone@harborfinch.example\"}`),
  )
  tab = fix_priyas()
  kept = tab.stored(:session, "calls") else panic("the call is kept")
  expect kept.contains(whole)
  tab.store(:session, "calls", kept.replace(whole, damaged))
  tab.visit("/callers/noor")
  tab.click("noor@")

  tab.visit("/tickets/101")
  expect tab.count(css(".notes")) == 0 and not tab.is_visible("Undo the fix")
  tab.click("Note that down")
  tab.reload()
  expect page.notes(tab) == ["Not known"]
  tab.visit("/callers/noor")
  expect page.notes(tab) == ["noor@"]
}

test "calls start afresh if nothing that's kept makes sense" {
  tab = fix_priyas()
  tab.store(:session, "calls", each("not JSON", "[1]"))
  tab.reload()
  expect tab.count(css(".notes")) == 0
  tab.click("Note that down")
  expect page.notes(tab).size == 1
}

test "a kept call's looks come back if the settings do, as an open call's do" {
  tab = solve(101, "Priya › Promotions")
  other = open_tab("/settings/dana")
  for notes in [3, 4] {
    other.click("Job boards is on")
    tab.reload()
    expect page.notes(tab).size == notes
  }
}

test "each tab has calls of its own" {
  tab = fix_priyas()
  other = open_tab("/tickets/101")
  other.click("sales@")
  tab.reload()
  other.reload()
  expect page.notes(tab).size == 4 and page.notes(other) == ["sales@"]
}

test "with no room to keep it, a call still goes on until the page is reloaded" {
  tab = open_tab("/tickets/101")
  tab.set_storage_full(true)
  hear_out(tab)
  look_in(tab, "Priya › Promotions", true)
  tab.click("Apply this fix")
  expect page.notes(tab).size == 4 and tab.is_visible("Undo the fix")
}
