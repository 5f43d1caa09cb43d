import test_tabs { css, open_tab }
import ../demo/variants { unfiltered }
import ./page
import ./steps { open_with }

with test_tabs

test "an unknown address leaves two folders, which hold the mail that lands in them" {
  tab = open_tab("/tickets/101")
  for _ in 0..3 { tab.click("Note that down") }
  expect tab.texts(css(".step h2")) == ["It could be in 2 folders"]
  expect page.places(tab) == ["Priya › Promotions", "Priya › Announcements"]
  expect tab.texts(css(".folders small"))
    == ["Put there by “Shop offers”", "Put there by “Company news”"]

  tab.click("Open Priya › Announcements")
  expect tab.texts(css(".mail .subject")) == ["Fire drill on Friday"]
  expect tab.texts(css(".wanted"))
    == ["Is it here? It’s from Inês Duarte. Its subject is “Wholesale order for February”."]
  tab.click("Not here")
  expect page.places(tab) == ["Priya › Promotions"] and tab.is_focused(css(".step h2"))

  tab.click("Open Priya › Promotions")
  expect tab.texts(css(".mail .subject")) == [
    "Flash sale: 40% off paper cups",
    "Last day of our winter sale",
    "Sales figures for December",
    "Wholesale order for February",
    "Wholesale prices on lids, this week only",
  ]
}

test "closing a folder records nothing, and a look can be taken back" {
  tab = open_tab("/tickets/101")
  for _ in 0..3 { tab.click("Note that down") }
  tab.click("Open Priya › Promotions")
  tab.press("escape")
  expect page.notes(tab).size == 3 and page.places(tab).size == 2

  tab.click("Open Priya › Promotions")
  tab.click("Not here")
  expect page.places(tab).size == 1
  tab.click("Look again in Priya › Promotions")
  expect page.notes(tab).size == 3 and page.places(tab).size == 2
}

test "with no filter, someone who has no rules is asked nothing" {
  tab = open_with(unfiltered(), "/callers/sam")
  expect page.places(tab) == ["Sam › Inbox"]
  tab.click("It isn’t in Sam › Inbox")
  expect tab.texts(css(".choices:nth-child(2) button"))
    == ["sales@", "support@", "cover@", "roastery@", "jobs@"]
}

test "a caller who knows nothing leaves every folder open" {
  tab = open_tab("/callers/elif")
  for _ in 0..3 { tab.click("Don’t know") }
  expect page.places(tab).sorted() == [
    "Elif › Deleted Items",
    "Elif › Inbox",
    "Elif › Junk",
    "Elif › Paperwork",
    "Elif › Tracking",
    "Quarantine",
  ]
}

test "a folder that two rules fill names them both" {
  tab = open_tab("/callers/marcus")
  tab.click("marcus@")
  for _ in 0..2 { tab.click("Don’t know") }
  expect tab.texts(css(".folders small")) == [
    "Put there by the filter rule “Fake password resets”",
    "Put there by “Statements” or by “Bank mail”",
    "Put there by default",
    "Put there by the filter rule “Too good to be true”",
  ]
}
