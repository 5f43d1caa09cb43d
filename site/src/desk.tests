import random
import test_tabs { BrowserTab, css, open_tab }
import ./call/page
import ./call/steps { enter, give_words, hear_out, look_in, open_with, solve }
import ./demo/harbor_finch { at, original }
import ./mail/company { Forwarding }
import ./mail/random_office { pick }

with test_tabs

fn fix_priyas() -> BrowserTab {
  tab = solve(101, "Priya › Promotions")
  tab.click("Apply this fix")
  tab
}

test "a reload keeps the notes, the conclusion and the Undo, and the settings still count" {
  tab = fix_priyas()
  tab.reload()
  notes: List<Text> = ["Not known", "Inês Duarte", "“Wholesale order for February”", "It’s there"]
  expect page.notes(tab) == notes
  expect page.heading(tab) == ["A rule moved it to Promotions"]
  tab.click("Undo the fix")
  tab.visit("/settings/priya")
  expect tab.texts(css(".rule p"))[1] == "If the subject contains “sale”, move it to Promotions."

  tab.click("dana@")
  tab.click("Job boards is on")
  tab.visit("/tickets/101")
  tab.reload()
  expect page.notes(tab) == notes[..3] and page.places(tab).size == 2
  expect tab.is_visible("The settings have changed, so the folders need another look.")
}

test "a reload keeps the explanation that a fix was applied for" {
  tab = open_tab("/callers/marcus")
  for step in [
    "marcus@",
    "Don’t know",
    "Don’t know",
    "It’s in Marcus › Bank",
    "Explanation 2",
    "Apply this fix",
  ] {
    tab.click(step)
  }

  tab.reload()
  expect page.blamed(tab) == ["Marcus’s rule 1, “Bank mail”"]
  expect tab.is_visible("Undo the fix")
}

test "“Start over” clears one call for good, and a reset clears them all" {
  tab = fix_priyas()
  tab.click("Next ticket")
  hear_out(tab)
  tab.click("Start over")
  tab.reload()
  expect tab.count(css(".notes")) == 0
  tab.visit("/tickets/101")
  expect page.notes(tab).size == 4

  for step in ["Settings", "Reset the company", "Put them back"] { tab.click(step) }
  tab.visit("/tickets/101")
  tab.reload()
  expect tab.count(css(".notes")) == 0
}

const senders: List<Text> = ["ines", "anyone", "Loans@tidewaterbank.example"]
const subjects: List<Text> = ["Wholesale \"invoice\"", "Statement ✓"]

// Presses any of the call's buttons, or now and then changes the settings from another tab.
fn take_a_step(tab: BrowserTab, other: BrowserTab, edit rng: random.Rng) {
  if rng.below(10) == 0 { return other.click("Job boards is on") }
  if tab.count(css("[aria-label=Sender]")) == 1 and rng.below(3) > 0 {
    return enter(tab, "Sender", pick(edit rng, senders))
  }

  if tab.count(css("[aria-label=Subject]")) == 1 and rng.below(2) == 0 {
    subject = pick(edit rng, subjects)
    return if rng.below(2) == 0 { enter(tab, "Subject", subject) } else { give_words(tab, subject) }
  }

  if rng.below(6) == 0 and tab.is_visible("Give the address") {
    tab.click("Give the address")
    return tab.click(pick(edit rng, tab.texts(css(".addresses button"))))
  }

  forward = tab.texts(
    css(
      ".step footer button, .step .choices:not(.others) button, [role=tab], .preview button, .applied button"
    )
  ) + page.places(tab).flat_map(it => ["It’s in {it}", "It isn’t in {it}"])
  if forward.is_empty() { return tab.click("Start over") }
  if rng.below(8) == 0 and tab.is_visible("Change") {
    return tab.click(css(".notes li:first-child button"))
  }

  tab.click(pick(edit rng, forward))
}

test "whatever has been done on a call, a reload changes nothing that it shows" {
  set_time_limit(120s)
  name = each("marcus", "priya", "tomas", "dana", "elif")
  var rng = random.new(name.size + Int(name[0]))
  (other, tab) = (open_tab("/settings/dana"), open_tab("/callers/{name}"))

  // It goes on for a little after a fix, which may be undone or outdated.
  var steps_left = 4, has_fixed = false
  while steps_left > 0 {
    take_a_step(tab, other, edit rng)
    if tab.is_visible("Fix applied") { has_fixed = true }
    if has_fixed { steps_left -= 1 }
    before = tab.texts(css("main"))
    tab.reload()
    expect tab.texts(css("main")) == before
  }
}

test "a kept call that can't be read starts afresh, and the others stay" {
  (whole, damaged) = each<(Text, Text)>(
    ("answers", "answer"),
    (`position\":1`, `position\":7`),
    (`mailbox\":\"priya`, `mailbox\":\"nobody`),
    (`{\"unknown\":\"address\"}`, `{\"address\":\"gone@harborfinch.example\"}`),
  )
  tab = fix_priyas()
  kept = tab.stored(:session, "calls") else panic("the call is kept")
  expect kept.contains(whole)
  tab.store(:session, "calls", kept.replace(whole, damaged))
  tab.visit("/callers/noor")
  tab.click("noor@")

  tab.visit("/tickets/101")
  expect tab.count(css(".notes")) == 0 and not tab.is_visible("Undo the fix")
  tab.click("Note that down")
  tab.reload()
  expect page.notes(tab) == ["Not known"]
  tab.visit("/callers/noor")
  expect page.notes(tab) == ["noor@"]
}

test "calls start afresh if nothing that's kept makes sense" {
  tab = fix_priyas()
  tab.store(:session, "calls", each("not JSON", "[1]"))
  tab.reload()
  expect tab.count(css(".notes")) == 0
  tab.click("Note that down")
  expect page.notes(tab).size == 1
}

test "a kept call's looks come back if the settings do, as an open call's do" {
  tab = solve(101, "Priya › Promotions")
  other = open_tab("/settings/dana")
  for notes in [3, 4] {
    other.click("Job boards is on")
    tab.reload()
    expect page.notes(tab).size == notes
  }
}

test "each tab has calls of its own" {
  tab = fix_priyas()
  other = open_tab("/tickets/101")
  other.click("sales@")
  tab.reload()
  other.reload()
  expect page.notes(tab).size == 4 and page.notes(other) == ["sales@"]
}

test "with no room to keep it, a call still goes on until the page is reloaded" {
  tab = open_tab("/tickets/101")
  tab.set_storage_full(true)
  hear_out(tab)
  look_in(tab, "Priya › Promotions", true)
  tab.click("Apply this fix")
  expect page.notes(tab).size == 4 and tab.is_visible("Undo the fix")
}

// These are as the page saved them before there was a filter, once ticket 104 had been fixed.
const old_settings = `{"entries":{"jobs@harborfinch.example":{"group":{"name":"Jobs","members":["dana@harborfinch.example"],"accepts_outsiders":true}}}}`
const old_calls = `{"texts":{"104":"{\"settings\":{\"entries\":{}},\"answers\":[{\"unknown\":\"address\"},{\"sender\":\"yusuf.demir@postbox.example\"}],\"looks\":[{\"place\":{\"mailbox\":\"dana@harborfinch.example\",\"folder\":\"Inbox\"},\"is_there\":false}],\"applied\":{\"accept_outsiders\":\"jobs@harborfinch.example\"}}"}}`

test "a call that was kept before there was a filter has its Undo, and then goes on" {
  tab = open_tab("/")
  tab.store(:local, "settings", old_settings)
  tab.store(:session, "calls", old_calls)
  tab.visit("/tickets/104")
  expect page.notes(tab) == ["Not known", "Yusuf Demir", "Not there"]
  expect tab.is_visible("Fix applied") and tab.count(css("#step")) == 0

  tab.click("Undo the fix")
  expect page.heading(tab) == ["What was the subject?"]
  hear_out(tab)
  expect page.places(tab) == ["Quarantine", "Dana › Junk"]
}

// This is as the page saved it before it took a few words of a subject.
const call_with_subject = `{"texts":{"priya@harborfinch.example":"{\"settings\":{\"entries\":{},\"has_lists\":true},\"answers\":[{\"address\":\"priya@harborfinch.example\"},{\"sender\":\"marcus@harborfinch.example\"},{\"subject\":\"Sales figures\"}],\"looks\":[{\"place\":{\"mailbox\":\"priya@harborfinch.example\",\"folder\":\"Promotions\"},\"is_there\":true}]}"}}`

test "a subject that was kept before a few words could be given is the whole subject" {
  tab = open_tab("/")
  tab.store(:session, "calls", call_with_subject)
  tab.visit("/callers/priya")
  expect page.notes(tab) == ["priya@", "Marcus Bell", "“Sales figures”", "It’s there"]
  expect page.blamed(tab) == ["Priya’s rule 2, “Shop offers”"]

  // The filter's phrases aren't in it, so an outsider's message is nowhere else either.
  for step in ["Look again in Priya › Promotions", "Change the sender"] { tab.click(step) }
  enter(tab, "Sender", "ines")
  expect page.places(tab) == ["Priya › Promotions"]
}

test "a call that was kept on a colleague's forwarding, with no rule named, shows that explanation" {
  var company = original
  for name in ["invoices", "marcus"] {
    company.known_mailbox(at(name)).forwarding = Forwarding { to: at("dana"), keeps_copy: false }
  }

  tab = open_with(company, "/callers/marcus")
  tab.click("Don’t know")
  enter(tab, "Sender", "Owen Pryce")
  for step in ["It’s in Dana › Inbox", "Explanation 2"] { tab.click(step) }

  kept = tab.stored(:session, "calls") else panic("the call is kept")
  chosen = `{\"bypassed\":{\"mailbox\":\"invoices@harborfinch.example\",\"position\":1}}`
  as_it_was = `{\"forwarded\":\"invoices@harborfinch.example\"}`
  expect kept.contains(chosen)
  tab.store(:session, "calls", kept.replace(chosen, as_it_was))
  tab.reload()
  expect page.blamed(tab) == ["Billing’s forwarding"]
}

// This is as the page saved it when only a few words of a subject were offered again.
const call_with_words_taken_back = `{"texts":{"priya@harborfinch.example":"{\"settings\":{\"entries\":{},\"has_lists\":true},\"answers\":[{\"address\":\"priya@harborfinch.example\"},{\"sender\":\"marcus@harborfinch.example\"}],\"looks\":[{\"place\":{\"mailbox\":\"priya@harborfinch.example\",\"folder\":\"Promotions\"},\"is_there\":true}],\"is_rewording\":true}"}}`

test "a call that was kept with its words taken back still offers the subject" {
  tab = open_tab("/")
  tab.store(:session, "calls", call_with_words_taken_back)
  tab.visit("/callers/priya")
  tab.click("Change the address")
  expect tab.count(css(".offer form.subject")) == 1
  enter(tab, "Subject", "Sales figures")
  tab.reload()
  expect tab.count(css("form.subject")) == 0
}
