import json
import test_tabs { BrowserTab, css, open_blank_tab, open_tab }
import ./call/page
import ./call/steps { enter, hear_out }
import ./demo/harbor_finch { at }
import ./mail/junk { Lists }
import ./mail/office { rule }

test "saved settings that make no sense are ignored" with test_tabs {
  tab = open_blank_tab()
  tab.visit("/")
  tab.store(
    :local,
    "settings",
    each(
      "not JSON",
      `{"entries":{"priya@harborfinch.example":{"group":{"name":"","members":[]}}}}`,
    ),
  )
  tab.visit("/tickets/101")
  expect page.heading(tab) == ["Which address was it sent to?"]
}

test "a filter and lists read back as they were saved, even empty ones" (
  filter: List<FilterRule>,
  lists: Lists,
) {
  var next = Company { ..original, filter }
  next.known_mailbox(at("invoices")).lists = lists
  expect with_changes(json.decode<Changes>(json.encode(changes_in(next)))) == next
}

test "settings that were saved before there was a filter load, and gain it and the lists"
    with test_tabs {
  tab = open_tab("/")
  tab.store(
    :local,
    "settings",
    `{"entries":{"invoices@harborfinch.example":{"mailbox":{"name":"Billing desk","role":"Shared mailbox","rules":[{"name":"Park big files","conditions":[{"test":"has_large_attachments","is_exception":false}],"action":{"move":"Large files"},"stops":true,"is_on":false},{"name":"Invoices to Marcus","conditions":[{"test":{"subject_has":"invoice"},"is_exception":false}],"action":{"forward":"marcus@harborfinch.example"},"stops":false,"is_on":true}]}}}}`,
  )
  tab.visit("/settings/filter")
  expect tab.texts(css(".rule strong")) == ["1. Fake password resets", "2. Too good to be true"]

  // They're still there once the settings have been saved afresh.
  for _ in 0..2 {
    tab.visit("/settings/invoices")
    expect not tab.is_checked("Park big files is on")
    expect tab.texts(css(".blocked li span")) == ["cafelumen.example"]
    tab.click("Invoices to Marcus is on")
  }
}

// Another tab gives Owen a rule, and this one hasn't heard yet, as when it has been asleep.
// Gives the text that was saved.
fn save_unheard(tab: BrowserTab) -> Text {
  before = tab.stored(:local, "settings") else "\{}"
  var theirs = with_changes(json.decode<Changes>(before))
  theirs.known_mailbox(at("owen")).rules = [rule([], :move("Mine"))]
  text = json.encode(changes_in(theirs))
  tab.store(:local, "settings", text, is_heard: false)
  text
}

fn owens_rule_is_saved() -> Bool { open_tab("/settings/owen").count(css(".rule")) == 1 }

test "a change doesn't erase one that another tab has just saved" with test_tabs {
  tab = open_tab("/settings/priya")
  _ = save_unheard(tab)
  tab.click("Shop offers is on")
  expect owens_rule_is_saved()
  expect tab.is_checked("Shop offers is on") and tab.has_text(css("[data-kind]"), "another tab")

  tab.click("Shop offers is on")
  expect owens_rule_is_saved() and not open_tab("/settings/priya").is_checked("Shop offers is on")
}

test "no button saves over another tab's work, and each works when it's pressed again"
    with test_tabs {
  (path, earlier, button) = each<(Text, List<Text>, Text)>(
    ("/settings/priya", [], "Delete Shop offers"),
    ("/settings/priya", ["Delete Shop offers"], "Undo"),
    ("/settings/priya", ["Edit Shop offers", "Stop, and run no later rules"], "Save the rule"),
    ("/settings/priya", ["Shop offers is on"], "Company news is on"),
    ("/settings/filter", [], "Too good to be true is on"),
    ("/settings/elif", [], "Remove fincaclara.example"),
    ("/settings/lena", [], "Keep a copy"),
    ("/settings/jobs", [], "Accept mail from outside the company"),
    ("/tickets/103", [], "Apply this fix"),
  )
  tab = open_tab(path)
  hear_out(tab)
  for step in earlier { tab.click(step) }
  theirs = save_unheard(tab)
  tab.click(button)
  expect tab.stored(:local, "settings") == theirs

  tab.click(button)
  expect owens_rule_is_saved() and tab.stored(:local, "settings") != theirs
}

test "an entry doesn't erase another tab's work, and stays typed to be added again" with test_tabs {
  tab = open_tab("/settings/dana")
  theirs = save_unheard(tab)
  enter(tab, "New safe sender", "postbox.example")
  expect tab.stored(:local, "settings") == theirs
  tab.click("Add to the safe senders")
  expect owens_rule_is_saved() and tab.is_visible("Remove postbox.example")
}

test "undoing a fix doesn't erase what another tab has just saved" with test_tabs {
  tab = open_tab("/tickets/103")
  hear_out(tab)
  tab.click("Apply this fix")
  theirs = save_unheard(tab)
  tab.click("Undo the fix")
  expect tab.stored(:local, "settings") == theirs and tab.is_visible("Fix applied")
}

test "with no room to save, changes still add up until the page is reloaded" with test_tabs {
  tab = open_tab("/settings/priya")
  tab.set_storage_full(true)
  tab.click("Shop offers is on")
  tab.click("Company news is on")
  expect tab.count(css(".rule.is-off")) == 2
}
