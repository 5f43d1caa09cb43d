import test_tabs { BrowserTab, css, open_tab }
import ../demo/harbor_finch { at, original }
import ../demo/variants { unfiltered }
import ../mail/office { phrase_rules }
import ./page
import ./steps { enter, give_words, open_with }

with test_tabs

test "a ticket's caller answers, and each question says why it's asked" {
  tab = open_tab("/tickets/101")
  expect tab.texts(css(".step h2")) == ["Which address was it sent to?"]
  expect page.reason(tab) == ["Priya’s rule 3, “Company news”, depends on the address."]
  tab.click("Note that down")
  expect page.reason(tab) == [
    "Filter rule 1, “Fake password resets”, depends on the sender. The filter sees only mail from outside.",
  ]
  expect tab.texts(css(".reply span")) == ["It was from Inês Duarte."]
  tab.click("Note that down")
  expect tab.is_focused(css(".step h2"))
  tab.click("Note that down")
  expect page.notes(tab) == ["Not known", "Inês Duarte", "“Wholesale order for February”"]
}

test "the subject isn't asked for once a stop rule hides the rule that reads it" {
  tab = open_tab("/callers/priya")
  tab.click("priya@")
  tab.type("Sender", "noor")
  tab.press("enter")
  expect not tab.is_visible("What was the subject?")
  tab.click("Change the sender")
  tab.type("Sender", "ines")
  tab.press("enter")
  expect tab.is_visible("What was the subject?")
}

test "a closed group is the reason for two questions, and each says what not knowing leaves open" {
  tab = open_with(unfiltered(), "/callers/dana")
  expect page.reason(tab)
    == ["Only some mail for Dana comes by way of jobs@, which refuses outsiders."]
  expect tab.texts(css(".step footer small")) == ["Every way to Dana stays open."]

  tab.click("jobs@")
  expect page.reason(tab) == ["The group jobs@ takes mail only from inside the company."]
  expect tab.texts(css(".step footer small")) == ["Every possibility stays open."]

  enter(tab, "Sender", "Yusuf Demir")
  expect page.heading(tab) == ["jobs@ turned it away"]
}

test "a blank subject has to be chosen on purpose" {
  tab = open_tab("/callers/noor")
  tab.click("noor@")
  tab.click("Don’t know")
  tab.type("Subject", "  ")
  tab.press("enter")
  expect tab.is_disabled("Use this subject")
  tab.click("It had none")
  expect page.notes(tab) == ["noor@", "Not known", "No subject"]
}

test "each call keeps its own notes until it's started over" {
  tab = open_tab("/tickets/101")
  tab.click("sales@")
  tab.click("Help desk")
  tab.click("Priya Raman")
  expect tab.count(css(".notes")) == 0 and tab.is_disabled("Start over")
  tab.back()
  tab.back()
  expect page.notes(tab) == ["sales@"]
  tab.click("Start over")
  expect tab.count(css(".notes")) == 0
}

// Sam's rules look for so many phrases that an unknown subject leaves too many cases.
fn call_from_busy_sam() -> BrowserTab {
  var company = original
  company.known_mailbox(at("sam")).rules = phrase_rules(12)
  open_with(company, "/callers/sam")
}

test "with too many cases to list, the subject has to be given" {
  set_time_limit(120s)
  tab = call_from_busy_sam()
  expect tab.has_text(css(".why"), "too many cases") and not tab.is_visible("Don’t know")
  expect tab.is_visible("Give the address")
  tab.type("Subject", "<7> and <3>")
  tab.press("enter")
  expect page.places(tab) == ["Sam › F7"]
}

test "words that still leave too many cases are noted, and the page asks for more" {
  set_time_limit(120s)
  tab = call_from_busy_sam()
  give_words(tab, "lunch")
  expect page.notes(tab) == ["Includes “lunch”"]
  expect tab.has_text(css(".why"), "Even with those words") and not tab.is_visible("Don’t know")
  expect tab.value("Subject") == "" and tab.is_focused(css("#step"))

  give_words(tab, "<0> <1> <2> <3> <4> <5> <6> <7> <8> <9>")
  enter(tab, "Sender", "owen")
  expect page.notes(tab) == ["Includes “<0> <1> <2> <3> <4> <5> <6> <7> <8> <9>”", "Owen Pryce"]
  expect page.places(tab).sorted() == ["Sam › F10", "Sam › F11", "Sam › F9"]
}

test "taking back the subject leaves a half-typed sender in its field" {
  tab = open_tab("/callers/priya")
  tab.click("priya@")
  enter(tab, "Sender", "ines")
  enter(tab, "Subject", "Sale")
  tab.click("Change the sender")
  tab.type("Sender", "xi@")
  tab.press("escape")
  tab.click("Change the subject")
  expect tab.value("Sender") == "xi@"
}
