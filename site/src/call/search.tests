import test_tabs { css, open_tab }
import ../demo/variants { unfiltered }
import ./page
import ./steps { hear_out, open_with, walk_in }

with test_tabs

test "an unknown address leaves two folders, which hold the mail that lands in them" {
  tab = open_tab("/tickets/101")
  for _ in 0..3 { tab.click("Note that down") }
  expect tab.texts(css(".step h2")) == ["It could be in 2 folders"]
  expect page.places(tab) == ["Priya › Promotions", "Priya › Announcements"]
  expect tab.texts(css(".folders small"))
    == ["Put there by “Shop offers”", "Put there by “Company news”"]

  tab.click("Open Priya › Announcements")
  expect tab.texts(css(".mail .subject")) == ["Fire drill on Friday"]
  expect tab.texts(css(".wanted"))
    == ["Is it here? It’s from Inês Duarte. Its subject is “Wholesale order for February”."]
  tab.click("Not here")
  expect page.places(tab) == ["Priya › Promotions"] and tab.is_focused(css(".step h2"))

  tab.click("Open Priya › Promotions")
  expect tab.texts(css(".mail .subject")) == [
    "Flash sale: 40% off paper cups",
    "Last day of our winter sale",
    "Sales figures for December",
    "Wholesale order for February",
    "Wholesale prices on lids, this week only",
  ]
}

test "closing a folder records nothing, and a look can be taken back" {
  tab = open_tab("/tickets/101")
  for _ in 0..3 { tab.click("Note that down") }
  tab.click("Open Priya › Promotions")
  tab.press("escape")
  expect page.notes(tab).size == 3 and page.places(tab).size == 2

  tab.click("Open Priya › Promotions")
  tab.click("Not here")
  expect page.places(tab).size == 1
  tab.click("Look again in Priya › Promotions")
  expect page.notes(tab).size == 3 and page.places(tab).size == 2
}

test "an empty folder says so, and the message can't be found there" {
  tab = open_tab("/tickets/104")
  hear_out(tab)
  tab.click("Open Dana › Junk")
  expect tab.is_visible("This folder is empty.") and tab.is_disabled("It’s here")
  tab.click("Not here")
  expect page.places(tab) == ["Quarantine", "Dana › Inbox"]
}

test "a colleague's copy leaves the caller's own to look for, and it may have been delivered" {
  settings = open_tab("/settings/owen")
  settings.type("Forward everything to", "sam@")
  expect settings.is_checked("Keep a copy")
  tab = walk_in("owen", "owen@", "Dana Okafor")
  tab.click("It’s in Sam › Inbox")
  expect page.heading(tab) == ["There may be another copy"] and page.places(tab) == ["Owen › Inbox"]

  tab.click("It’s in Owen › Inbox")
  expect tab.texts(css(".stamp")) == ["Delivered"]
  expect page.endings(tab) == ["Owen › Inbox", "Sam › Inbox"]
  expect page.blamed(tab).is_empty() and page.fixes(tab).is_empty()
}

test "with no filter, someone who has no rules is asked nothing" {
  tab = open_with(unfiltered(), "/callers/sam")
  expect page.places(tab) == ["Sam › Inbox"]
  tab.click("It isn’t in Sam › Inbox")
  expect tab.texts(css(".choices:nth-child(2) button"))
    == ["sales@", "support@", "cover@", "roastery@", "jobs@"]
}

test "a caller who knows nothing leaves every folder open" {
  tab = open_tab("/callers/elif")
  for _ in 0..3 { tab.click("Don’t know") }
  expect page.places(tab).sorted() == [
    "Elif › Deleted Items",
    "Elif › Inbox",
    "Elif › Junk",
    "Elif › Paperwork",
    "Elif › Tracking",
    "Quarantine",
  ]
}

test "a folder that two rules fill names them both" {
  tab = open_tab("/callers/marcus")
  tab.click("marcus@")
  for _ in 0..2 { tab.click("Don’t know") }
  expect tab.texts(css(".folders small")) == [
    "Put there by the filter rule “Fake password resets”",
    "Put there by “Statements” or by “Bank mail”",
    "Put there by default",
    "Put there by the filter rule “Too good to be true”",
  ]
}
