// Calls in which the technician gives the address without being asked for it.
import test_tabs { css, open_tab }
import ./page
import ./steps { enter, hear_out }

with test_tabs

test "the address can be given at a conclusion, and overturns it" {
  tab = open_tab("/callers/tomas")
  enter(tab, "Sender", "Greta Lind")
  enter(tab, "Subject", "Gift boxes")
  expect page.blamed(tab) == ["Tomás’s rule 2, “Away until March”"]
  expect tab.count(css(".loop")) == 1 and tab.has_text(css(".caveat"), "leads to Tomás")

  tab.click("Give the address")
  tab.click("sales@")
  expect page.notes(tab) == ["Greta Lind", "“Gift boxes”", "sales@"]
  expect page.places(tab) == ["Noor › Sales", "Priya › Inbox"]
  tab.click("It’s in Priya › Inbox")
  expect page.heading(tab) == ["Tomás isn’t in sales@"]
  expect tab.count(css(".loop")) == 0 and tab.count(css(".caveat")) == 0
}

test "a mailbox that doesn't lead to the caller can be given, and taken back" {
  tab = open_tab("/callers/sam")
  enter(tab, "Sender", "Dana Okafor")
  expect page.places(tab) == ["Sam › Inbox"]
  tab.click("Give the address")
  tab.click("owen@")
  expect page.places(tab) == ["Owen › Inbox"]
  tab.click("It’s in Owen › Inbox")
  expect page.heading(tab) == ["It went to owen@, and not to Sam"]
  expect not tab.is_visible("Give the address")

  tab.click("Change the address")
  expect page.notes(tab) == ["Dana Okafor", "It’s there"]
}

test "on a ticket the offer shows what the caller says, and the step stays where it is" {
  tab = open_tab("/tickets/105")
  hear_out(tab)
  expect tab.count(css(".reply")) == 0
  tab.click("Give the address")
  expect tab.texts(css(".reply span")) == ["It was sent to roastery@, I’m told."]
  expect page.places(tab) == ["Sam › Inbox"]
  tab.click("Note that down")
  expect page.notes(tab) == ["Owen Pryce", "roastery@"] and tab.is_focused(css("#step"))
}

test "after “Don’t know” and “No trace”, the address takes that note's place, and the look stays" {
  tab = open_tab("/callers/sam")
  enter(tab, "Sender", "Dana Okafor")
  for step in ["It isn’t in Sam › Inbox", "Don’t know"] { tab.click(step) }
  expect tab.texts(css(".stamp")) == ["No trace"]
  for step in ["Give the address", "owen@"] { tab.click(step) }
  expect page.notes(tab) == ["Dana Okafor", "owen@", "Not there"]
  expect page.places(tab) == ["Owen › Inbox"]
}

test "the offer goes once a fix is applied, and comes back if that's undone" {
  tab = open_tab("/tickets/103")
  hear_out(tab)
  tab.click("Apply this fix")
  expect not tab.is_visible("Give the address")
  tab.click("Undo the fix")
  expect tab.is_visible("Give the address")
}

test "a mailbox that's left with no settings isn't a reason to ask the address" {
  tab = open_tab("/tickets/103")
  hear_out(tab)
  for step in ["Turn off Lena’s forwarding", "Apply this fix"] { tab.click(step) }
  tab.visit("/callers/tomas")
  enter(tab, "Sender", "Greta Lind")
  enter(tab, "Subject", "Refund for a torn bag")
  expect page.reason(tab) == [] and tab.is_visible("Give the address")

  tab.click("It’s in Tomás › Refunds")
  expect page.notes(tab) == ["Greta Lind", "“Refund for a torn bag”", "It’s there"]
  expect page.blamed(tab) == ["Tomás’s rule 1, “I handle refunds”"]
  expect tab.is_visible("Give the address")
}
