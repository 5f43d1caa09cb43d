// Calls in which the caller remembers only a few words of the subject.
import test_tabs { css, open_tab }
import ./page
import ./steps { enter, give_words, walk_in }

with test_tabs

test "a few words are noted as a part of the subject, and lead to the rule that has one of them" {
  tab = walk_in("priya", "priya@", "marcus")
  give_words(tab, " SALE ")
  expect page.notes(tab) == ["priya@", "Marcus Bell", "Includes “SALE”"]
  expect page.places(tab) == ["Priya › Promotions"]
  tab.click("It’s in Priya › Promotions")
  expect page.blamed(tab) == ["Priya’s rule 2, “Shop offers”"]
    and page.fix_badges(tab) == ["Fixes it", "Fixes it", "Fixes it"]
}

test "a fix takes its longer word from them, and both outlast a reload" {
  tab = walk_in("priya", "priya@", "marcus")
  give_words(tab, "Wholesale order")
  tab.click("It’s in Priya › Promotions")
  expect page.fix_badges(tab) == ["Fixes it", "Fixes it", "Fixes it", "Fixes it"]
  tab.click("Skip “Shop offers” when the subject contains “wholesale”")
  expect page.moved(tab) == ["Wholesale prices on lids, this week only"]

  tab.click("Apply this fix")
  tab.reload()
  expect page.notes(tab)[2] == "Includes “Wholesale order”"
  expect open_tab("/settings/priya").texts(css(".rule p"))[1]
    == "If the subject contains “sale”, unless the subject contains “wholesale”, move it to Promotions."
  for step in ["Undo the fix", "See it in the settings"] { tab.click(step) }
  expect tab.texts(css(".rule p"))[1] == "If the subject contains “sale”, move it to Promotions."
}

test "words that a redirect looks for leave no folder to look in" {
  tab = walk_in("noor", "noor@", "marcus")
  give_words(tab, "payment run")
  expect page.places(tab).is_empty() and page.blamed(tab) == ["Noor’s rule 1, “Backup”"]
  expect page.endings(tab) == ["Sent outside to nh.backup@quickmail.example"]
  expect page.fixes(tab) == ["Turn off Noor’s rule “Backup”"]
  expect page.fix_badges(tab) == ["Fixes it"] and tab.count(css(".moves li")) == 2
}

test "words that a stop rule looks for rule out the loop below it" {
  tab = walk_in("tomas", "tomas@", "owen")
  give_words(tab, "refund")
  expect page.places(tab) == ["Tomás › Refunds"]
  tab.click("It’s in Tomás › Refunds")
  expect page.blamed(tab) == ["Tomás’s rule 1, “I handle refunds”"] and tab.count(css(".loop")) == 0
}

test "the button needs some words, and an opened folder recalls them" {
  tab = open_tab("/tickets/108")
  tab.click("Note that down")
  expect tab.attribute("Subject", "placeholder") == "The subject, or part of it"
  expect tab.is_disabled("It had these words")
  for blank in ["   ", "\u{a0}\u{3000}\u{85}\u{feff}"] {
    tab.type("Subject", blank)
    expect tab.is_disabled("It had these words")
  }

  give_words(tab, "free password")
  expect page.places(tab) == ["Quarantine"]
  tab.click("Open Quarantine")
  expect tab.texts(css(".wanted"))
    == ["Is it here? It’s from courses@roastschool.example. Its subject includes “free password”."]
}

test "the rest of the subject stays unknown, so a phrase that isn't in the words may be there" {
  tab = walk_in("priya", "priya@", "ines")
  give_words(tab, "sale")
  expect page.places(tab) == ["Quarantine", "Priya › Junk", "Priya › Promotions"]
  tab.click("Change the subject")
  give_words(tab, "order")
  expect page.places(tab).sorted()
    == ["Priya › Inbox", "Priya › Junk", "Priya › Promotions", "Quarantine"]
  tab.click("Change the subject")
  enter(tab, "Subject", "order")
  expect page.places(tab) == ["Priya › Inbox"]
}

test "if the words leave two explanations, the page offers to ask about the subject again" {
  tab = walk_in("marcus", "marcus@", "alerts@tidewaterbank.example")
  give_words(tab, "January")
  tab.click("It’s in Marcus › Bank")
  expect page.heading(tab) == ["There are 2 possible explanations"]
  tab.click("Ask about the subject again")
  give_words(tab, "January statement")
  expect page.blamed(tab) == ["Marcus’s rule 2, “Statements”"]
}

test "the card fits a phone, and so do the longest words" {
  tab = open_tab("/tickets/108")
  tab.resize(320, 740)
  tab.click("Note that down")
  expect not tab.overflows_horizontally(css("html"))
  expect not tab.overflows_horizontally(css("form.subject"))
  give_words(tab, "password".repeat(20))
  expect not tab.overflows_horizontally(css("html"))
  tab.click("Open Quarantine")
  expect not tab.overflows_horizontally(css(".wanted"))
}
