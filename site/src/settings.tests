import json
import test_tabs { BrowserTab, css, open_blank_tab, open_tab }
import ./demo/harbor_finch { at }
import ./mail/office { rule }

test "saved settings that make no sense are ignored" with test_tabs {
  tab = open_blank_tab()
  tab.visit("/")
  tab.store(
    :local,
    "settings",
    each(
      "not JSON",
      `{"entries":{"priya@harborfinch.example":{"group":{"name":"","members":[]}}}}`,
    ),
  )
  tab.visit("/tickets/101")
  expect tab.texts(css("#step")) == ["Which address was it sent to?"]
}

// Another tab gives Owen a rule, and this one hasn't heard yet, as when it has been asleep.
fn save_unheard(tab: BrowserTab) {
  var theirs = original
  theirs.known_mailbox(at("owen")).rules = [rule([], :move("Mine"))]
  tab.store(:local, "settings", json.encode(Changes { entries: theirs.entries }), is_heard: false)
}

fn owens_rule_is_saved() -> Bool { open_tab("/settings/owen").count(css(".rule")) == 1 }

test "a change doesn't erase one that another tab has just saved" with test_tabs {
  tab = open_tab("/settings/priya")
  save_unheard(tab)
  tab.click("Shop offers is on")
  expect owens_rule_is_saved()
  expect tab.is_checked("Shop offers is on") and tab.has_text(css("[data-kind]"), "another tab")

  tab.click("Shop offers is on")
  expect owens_rule_is_saved() and not open_tab("/settings/priya").is_checked("Shop offers is on")
}
