import test_tabs { css, open_tab }
import ../call/page
import ../call/steps { hear_out, open_with, raise_last_rule }
import ../demo/variants { two_loops, unfiltered }

with test_tabs

test "moving the forward above the stop rule fixes its ticket" {
  tab = open_tab("/settings/invoices")
  expect tab.texts(css(".rule strong")) == ["1. Park big files", "2. Invoices to Marcus"]
  raise_last_rule(tab)
  expect tab.texts(css(".rule strong")) == ["1. Invoices to Marcus", "2. Park big files"]
  tab.click("Help desk")
  expect tab.texts(css(".ticket:has(.badge) h3")) == ["An invoice is overdue"]
}

test "a rule that's turned off is no longer asked about" {
  // The filter would ask for the sender too.
  tab = open_with(unfiltered(), "/settings/dana")
  tab.click("Job boards is on")
  tab.click("Take a call from Dana")
  tab.click("dana@")
  expect page.places(tab) == ["Dana › Inbox"]
  expect page.rule_badges(tab) == ["Off"]
}

test "loops are reported as they're made and broken" {
  tab = open_tab("/settings/tomas")
  expect tab.texts(css(".loop-warning"))
    == ["Mail may go round a loop through lena@, cover@ and tomas@."]
  tab.click("Away until March is on")
  expect tab.count(css(".loop-warning")) == 0
  tab.click("owen@")
  tab.type("Forward everything to", "roastery@")
  expect tab.is_checked("Keep a copy")
  expect tab.texts(css(".loop-warning"))
    == ["Mail may go round a loop through owen@ and roastery@."]
  tab.type("Forward everything to", "Don’t forward")
  expect tab.count(css(".loop-warning")) == 0
}

test "a group's members and its door can be changed" {
  tab = open_tab("/settings/roastery")
  tab.type("Members", "sam")
  tab.click(css("[role=option]", text: "sam@"))
  tab.visit("/settings/jobs")
  tab.click("Accept mail from outside the company")
  tab.click("Help desk")
  expect tab.texts(css(".ticket:has(.badge) h3"))
    == ["No applicants at all", "Everyone else got it"]
}

test "resetting asks first, and then reopens the tickets and their calls" {
  tab = open_tab("/tickets/103")
  hear_out(tab)
  tab.click("Apply this fix")
  tab.click("Settings")
  tab.click("Reset the company")
  tab.press("escape")
  expect tab.texts(css(".admin nav small")) == ["changed"]

  tab.click("Reset the company")
  tab.click("Put them back")
  expect tab.is_disabled("Reset the company")
  tab.back()
  expect page.heading(tab) == ["Who sent it?"]
}

test "a rule that can't run, since its mailbox keeps no copy, is in no loop" {
  tab = open_tab("/settings/tomas")
  tab.type("Forward everything to", "owen@")
  expect tab.count(css(".loop-warning")) == 1
  tab.click("Keep a copy")
  expect tab.count(css(".loop-warning")) == 0
}

test "each loop has a warning of its own, and loops that touch share one" {
  tab = open_with(two_loops(), "/settings/elif")
  expect tab.texts(css(".loop-warning")) == [
    "Mail may go round a loop through lena@, cover@ and tomas@.",
    "Mail may go round a loop through owen@ and roastery@.",
  ]
  tab.type("Forward everything to", "everyone@")
  expect tab.texts(css(".loop-warning")) == [
    "Mail may go round a loop through lena@, cover@ and tomas@.",
    "Mail may go round a loop through owen@, roastery@, elif@ and everyone@.",
  ]
}
