import test_tabs { css, open_tab }
import ./call/page
import ./call/steps { enter, hear_out, open_with }
import ./demo/harbor_finch { at, original }
import ./mail/company { Forwarding }

with test_tabs

// These are as the page saved them before there was a filter, once ticket 104 had been fixed.
const old_settings = `{"entries":{"jobs@harborfinch.example":{"group":{"name":"Jobs","members":["dana@harborfinch.example"],"accepts_outsiders":true}}}}`
const old_calls = `{"texts":{"104":"{\"settings\":{\"entries\":{}},\"answers\":[{\"unknown\":\"address\"},{\"sender\":\"yusuf.demir@postbox.example\"}],\"looks\":[{\"place\":{\"mailbox\":\"dana@harborfinch.example\",\"folder\":\"Inbox\"},\"is_there\":false}],\"applied\":{\"accept_outsiders\":\"jobs@harborfinch.example\"}}"}}`

test "a call that was kept before there was a filter has its Undo, and then goes on" {
  tab = open_tab("/")
  tab.store(:local, "settings", old_settings)
  tab.store(:session, "calls", old_calls)
  tab.visit("/tickets/104")
  expect page.notes(tab) == ["Not known", "Yusuf Demir", "Not there"]
  expect tab.is_visible("Fix applied") and tab.count(css("#step")) == 0

  tab.click("Undo the fix")
  expect page.heading(tab) == ["What was the subject?"]
  hear_out(tab)
  expect page.places(tab) == ["Quarantine", "Dana › Junk"]
}

// This is as the page saved it before it took a few words of a subject.
const call_with_subject = `{"texts":{"priya@harborfinch.example":"{\"settings\":{\"entries\":{},\"has_lists\":true},\"answers\":[{\"address\":\"priya@harborfinch.example\"},{\"sender\":\"marcus@harborfinch.example\"},{\"subject\":\"Sales figures\"}],\"looks\":[{\"place\":{\"mailbox\":\"priya@harborfinch.example\",\"folder\":\"Promotions\"},\"is_there\":true}]}"}}`

test "a subject that was kept before a few words could be given is the whole subject" {
  tab = open_tab("/")
  tab.store(:session, "calls", call_with_subject)
  tab.visit("/callers/priya")
  expect page.notes(tab) == ["priya@", "Marcus Bell", "“Sales figures”", "It’s there"]
  expect page.blamed(tab) == ["Priya’s rule 2, “Shop offers”"]

  // The filter's phrases aren't in it, so an outsider's message is nowhere else either.
  for step in ["Look again in Priya › Promotions", "Change the sender"] { tab.click(step) }
  enter(tab, "Sender", "ines")
  expect page.places(tab) == ["Priya › Promotions"]
}

test "a call that was kept on a colleague's forwarding, with no rule named, shows that explanation" {
  var company = original
  for name in ["invoices", "marcus"] {
    company.known_mailbox(at(name)).forwarding = Forwarding { to: at("dana"), keeps_copy: false }
  }

  tab = open_with(company, "/callers/marcus")
  tab.click("Don’t know")
  enter(tab, "Sender", "Owen Pryce")
  for step in ["It’s in Dana › Inbox", "Explanation 2"] { tab.click(step) }

  kept = tab.stored(:session, "calls") else panic("the call is kept")
  chosen = `{\"bypassed\":{\"mailbox\":\"invoices@harborfinch.example\",\"position\":1}}`
  as_it_was = `{\"forwarded\":\"invoices@harborfinch.example\"}`
  expect kept.contains(chosen)
  tab.store(:session, "calls", kept.replace(chosen, as_it_was))
  tab.reload()
  expect page.blamed(tab) == ["Billing’s forwarding"]
}

// This is as the page saved it when only a few words of a subject were offered again.
const call_with_words_taken_back = `{"texts":{"priya@harborfinch.example":"{\"settings\":{\"entries\":{},\"has_lists\":true},\"answers\":[{\"address\":\"priya@harborfinch.example\"},{\"sender\":\"marcus@harborfinch.example\"}],\"looks\":[{\"place\":{\"mailbox\":\"priya@harborfinch.example\",\"folder\":\"Promotions\"},\"is_there\":true}],\"is_rewording\":true}"}}`

test "a call that was kept with its words taken back still offers the subject" {
  tab = open_tab("/")
  tab.store(:session, "calls", call_with_words_taken_back)
  tab.visit("/callers/priya")
  tab.click("Change the address")
  expect tab.count(css(".offer form.subject")) == 1
  enter(tab, "Subject", "Sales figures")
  tab.reload()
  expect tab.count(css("form.subject")) == 0
}
