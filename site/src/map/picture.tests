import test_tabs { css, open_tab }
import ../call/steps { enter, hear_out, look_in, open_with, solve }
import ../demo/variants { unfiltered }

with test_tabs

test "the map narrows with each answer, and crosses out an empty folder" {
  tab = open_tab("/tickets/101")
  expect tab.texts(css(".box.is-certain .name")) == ["Someone"]
  expect tab.texts(css(".box.is-possible .name")).sorted() == [
    "Announcements", "Filter", "Inbox", "Junk", "Promotions", "Quarantine", "everyone@", "priya@",
    "sales@",
  ]

  hear_out(tab)
  look_in(tab, "Priya › Promotions", true)
  expect tab.texts(css(".box.is-found .name")) == ["Promotions"]
  expect tab.texts(css(".box.is-blamed .name")) == ["priya@"]
  expect tab.texts(css(".box.is-ruled_out .name")) == ["everyone@", "Announcements"]
  expect tab.count(css(".hop.is-certain")) == 2 and tab.count(css(".hop.is-possible")) == 3
}

test "the links of a loop stand out from those that lead into it" {
  tab = open_tab("/tickets/103")
  hear_out(tab)
  expect tab.count(css(".hop.in-loop")) == 3
}

test "the map shows where the way to the caller breaks off" {
  tab = solve(102, "Billing › Large files")
  expect tab.texts(css(".box.is-certain .name"))
    == ["Mateo Quispe", "Filter", "invoices@", "Large files"]
  expect tab.texts(css(".box.is-ruled_out .name")) == ["Inbox", "marcus@", "Inbox"]
}

test "a way back to the caller that starts from the caller's own disabled rule isn't drawn" {
  tab = open_tab("/settings/tomas")
  tab.click("Away until March is on")
  tab.visit("/callers/tomas")
  tab.click("tomas@")
  expect tab.texts(css(".box .name"))
    == ["Someone", "tomas@", "Refunds", "Inbox", "Filter", "Quarantine", "Junk"]
}

test "a link is drawn from the bottom of one box to the top of the next" {
  tab = open_with(unfiltered(), "/callers/marcus")
  tab.click("marcus@")

  // The two folders make the map 310 wide, so the sender and the mailbox are centered on 155.
  expect tab.attribute(css(".hop.is-certain .line"), "d")
    == "M155.0 62.0 C155.0 80.0 155.0 80.0 155.0 98.0"
  expect tab.attribute(css(".hop.is-certain + .hop .line"), "d")?.starts_with("M129.8 144.0")
    == true
}

test "only mail from outside goes by the filter, so an unknown sender's may or may not" {
  tab = open_tab("/callers/sam")
  enter(tab, "Sender", "Owen Pryce")
  expect not tab.texts(css(".box .name")).has("Filter")
  for step in ["Change the sender", "Don’t know", "It had none"] { tab.click(step) }
  expect tab.texts(css(".box.is-possible .name")) == ["Filter", "everyone@"]
}

test "a quarantined message's way breaks off at the filter, which is blamed" {
  tab = open_tab("/tickets/108")
  hear_out(tab)
  for step in ["Give the address", "sam@"] { tab.click(step) }
  look_in(tab, "Quarantine", true)
  expect tab.texts(css(".box.is-found .name")) == ["Quarantine"]
  expect tab.texts(css(".box.is-blamed .name")) == ["Filter"]
  expect tab.texts(css(".box.is-ruled_out .name")) == ["sam@"]
}

test "a list is drawn where it decides the folder" {
  tab = solve(110, "Billing › Junk")
  expect tab.texts(css(".box.is-certain .name"))
    == ["Inês Duarte", "Filter", "invoices@", "Blocked", "Junk"]
  expect tab.texts(css(".box.is-blamed .detail")) == ["Billing’s list"]

  tab.visit("/callers/elif")
  enter(tab, "Sender", "Mateo Quispe")
  enter(tab, "Subject", "Freeze warning")
  tab.click("No attachments")
  expect tab.texts(css(".box.is-certain .name"))
    == ["Mateo Quispe", "Filter", "elif@", "Safe", "Inbox"]
}
