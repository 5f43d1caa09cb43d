// Calls in which an answer is taken back, and isn't asked again.
import random
import test_tabs { BrowserTab, css, open_tab }
import ../mail/message { Attachments }
import ../mail/random_office { pick }
import ../words/names { noun }
import ./page
import ./steps { enter, give_words, hear_out, look_in, solve, walk_in }

with test_tabs

const shop_offers = "Priya’s rule 2, “Shop offers”"

test "a sender that's taken back is offered through a reload, and brings its fix back" {
  tab = solve(108, "Quarantine")
  (noted, offered) = (page.notes(tab), page.fixes(tab))
  tab.click("Change the sender")
  tab.reload()
  expect page.heading(tab) == ["The company filter quarantined it"] and page.fixes(tab).size == 1
  expect tab.count(css(".offer form.sender")) == 1

  enter(tab, "Sender", "courses@roastschool.example")
  expect page.notes(tab) == [noted[1], noted[0], "It’s there"]
  expect page.fixes(tab) == offered and offered.size == 2
  expect tab.count(css("form.sender")) == 0 and tab.is_focused(css("#step"))
}

test "a whole subject that's taken back is offered, so a typo can be mended" {
  tab = open_tab("/callers/priya")
  tab.click("priya@")
  enter(tab, "Sender", "marcus")
  enter(tab, "Subject", "Wholsale order")
  for step in ["It’s in Priya › Promotions", "Change the subject"] { tab.click(step) }
  expect tab.count(css(".offer form.subject")) == 1

  enter(tab, "Subject", "Wholesale order")
  expect page.notes(tab) == ["priya@", "Marcus Bell", "“Wholesale order”", "It’s there"]
  expect page.fixes(tab).size == 4
    and page.fixes(tab).has("Skip “Shop offers” when the subject contains “wholesale”")
}

test "a few words can be changed to the whole subject, and the look and the blame stay" {
  tab = walk_in("priya", "priya@", "marcus")
  give_words(tab, " SALE ")
  tab.click("It’s in Priya › Promotions")
  before = tab.texts(css("main"))
  tab.reload()
  expect tab.texts(css("main")) == before

  tab.click("Change the subject")
  expect tab.is_focused("Subject")
  enter(tab, "Subject", "Sales figures")
  expect page.notes(tab) == ["priya@", "Marcus Bell", "“Sales figures”", "It’s there"]
  expect tab.is_visible("Looked in Priya › Promotions") and page.blamed(tab) == [shop_offers]
  expect tab.count(css("form.subject")) == 0 and tab.is_focused(css("#step"))
}

test "the offer to replace a few words isn't a question, and the call goes on without it" {
  tab = walk_in("priya", "priya@", "marcus")
  give_words(tab, "sale")
  for step in ["It’s in Priya › Promotions", "Change the subject"] { tab.click(step) }
  tab.reload()
  expect page.notes(tab) == ["priya@", "Marcus Bell", "It’s there"]
    and page.blamed(tab) == [shop_offers]
  expect tab.count(css(".offer form.subject")) == 1 and not tab.is_visible("What was the subject?")
  tab.click("Apply this fix")
  expect tab.count(css("form.subject")) == 0

  // Once the subject is asked, the question's field is the only one.
  for step in ["Undo the fix", "Look again in Priya › Promotions"] { tab.click(step) }
  expect tab.is_visible("What was the subject?") and tab.count(css("form.subject")) == 1
  tab.click("Don’t know")
  expect tab.count(css("form.subject")) == 0
}

test "a ticket's caller can replace a few words, and a whole subject that's taken back is offered too" {
  tab = open_tab("/tickets/108")
  tab.click("Note that down")
  give_words(tab, "password")
  look_in(tab, "Quarantine", true)
  for step in ["Change the subject", "Note that down"] { tab.click(step) }
  expect page.notes(tab)
    == ["courses@roastschool.example", "“Your password for the roasting course”", "It’s there"]
  tab.click("Change the subject")
  expect tab.count(css(".offer form.subject")) == 1
}

test "attachments that are taken back are offered" {
  tab = open_tab("/callers/marcus")
  tab.click("invoices@")
  enter(tab, "Sender", "Mateo Quispe")
  enter(tab, "Subject", "Invoice 12")
  large = "Attachments, over 10 MB"
  for step in [large, "It’s in Billing › Large files", "Change the attachments"] { tab.click(step) }
  expect page.blamed(tab) == ["Billing’s rule 1, “Park big files”"]
  expect tab.texts(css(".offer .choices button"))
    == ["No attachments", "Attachments, up to 10 MB", large]

  tab.click(large)
  expect page.notes(tab) == ["invoices@", "Mateo Quispe", "“Invoice 12”", large, "It’s there"]
  expect tab.count(css(".offer")) == 0
}

test "each offer takes the focus, and stays until it's used or a fix is applied" {
  tab = solve(108, "Quarantine")
  tab.click("Change the subject")
  expect tab.is_focused("Subject")
  tab.click("Change the sender")
  expect tab.is_focused("Sender") and tab.count(css(".offer form")) == 2
  tab.click("Apply this fix")
  expect tab.count(css(".offer")) == 0

  // While the sender is asked again, its question has the focus, and the subject is still offered.
  for step in ["Undo the fix", "Look again in Quarantine"] { tab.click(step) }
  expect page.heading(tab) == ["Who sent it?"] and tab.is_focused(css("#step"))
  expect tab.count(css("form.sender")) == 1 and tab.count(css(".offer form.subject")) == 1
  enter(tab, "Sender", "Owen Pryce")
  expect page.places(tab) == ["Sam › Inbox"]
  expect tab.count(css(".offer form.subject")) == 1
}

test "a question keeps the focus from an offer that appears with it" {
  tab = open_tab("/tickets/108")
  hear_out(tab)
  for step in ["Change the subject", "Change the sender"] { tab.click(step) }
  expect page.heading(tab) == ["Who sent it?"] and tab.count(css(".offer form.subject")) == 1
  expect tab.is_focused(css("#step"))
}

test "“Start over” clears an offer, even if it's all that's left of the call" {
  tab = open_tab("/tickets/108")
  hear_out(tab)
  for step in ["Change the subject", "Change the sender"] { tab.click(step) }
  expect page.notes(tab).is_empty() and tab.count(css("form.subject")) == 1
  tab.click("Start over")
  expect tab.count(css("form.subject")) == 0
}

fn is_noted(tab: BrowserTab, detail: Detail) -> Bool { tab.is_visible("Change the {noun(detail)}") }

// How many places there are on the page to give this detail, asked or not.
fn fields_for(tab: BrowserTab, detail: Detail) -> Int {
  match detail {
    :sender => tab.count(css("form.sender"))
    :subject => tab.count(css("form.subject"))
    :attachments => tab.count(css("button", text: "No attachments"))
    :address => tab.count(css(".addresses")) + tab.count(css("button", text: "Give the address"))
  }
}

fn give(tab: BrowserTab, edit rng: random.Rng, detail: Detail) {
  subject = pick<Text>(edit rng, ["Password", "Free sale", "Invoice notice"])
  match detail {
    :sender => enter(tab, "Sender", pick<Text>(edit rng, ["Mateo Quispe", "Noor Haddad"]))
    :subject => if rng.below(2) == 0 {
      enter(tab, "Subject", subject)
    } else {
      give_words(tab, subject)
    }
    :attachments => tab.click(pick(edit rng, Attachments.all).label)
    :address => panic("the address has an offer of its own")
  }
}

test "whatever has been answered is in the notes, or has one field to give it again" {
  set_time_limit(120s)
  var rng = random.new(each(0..6))
  tab = open_tab("/callers/{pick<Text>(edit rng, ["priya", "marcus", "elif"])}")
  details: List<Detail> = [:sender, :subject, :attachments]
  var answered = Set<Detail>()
  for _ in 0..24 {
    (noted, folders) = (details.filter(it => is_noted(tab, it)), page.places(tab))
    open = details.filter(it => fields_for(tab, it) > 0)
    for detail in noted { answered.add(detail) }
    for detail in answered {
      expect fields_for(tab, detail) == if noted.has(detail) { 0 } else { 1 }
    }

    if tab.is_visible("Don’t know") and (open.is_empty() or rng.below(4) == 0) {
      tab.click("Don’t know")
    } else if not folders.is_empty() and rng.below(4) > 0 {
      tab.click("It’s in {pick(edit rng, folders)}")
    } else if not open.is_empty() and (noted.is_empty() or rng.below(2) == 0) {
      (detail, before) = (pick(edit rng, open), page.notes(tab))
      give(tab, edit rng, detail)
      expect is_noted(tab, detail) and before.all(note => page.notes(tab).has(note))
    } else if rng.below(6) == 0 {
      tab.reload()
    } else {
      tab.click("Change the {noun(pick(edit rng, noted))}")
    }
  }
}
