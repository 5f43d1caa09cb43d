// The fixes that a conclusion offers, the samples that they'd move, and applying one.
import test_tabs { css, open_tab }
import ../demo/samples { samples }
import ../demo/variants { everything_to_sam }
import ./page
import ./steps { hear_out, open_with, rule_out, solve }

with test_tabs

test "each fix lists the samples that it would move, and the gentlest comes first" {
  tab = solve(101, "Priya › Promotions")
  expect page.fixes(tab) == [
    "Skip “Shop offers” when it’s from Inês Duarte",
    "Give Priya a new first rule, “From Inês Duarte”",
    "Skip “Shop offers” when the subject contains “wholesale”",
    "Turn off Priya’s rule “Shop offers”",
  ]
  expect tab.texts(css(".fix label small"))
    == ["Moves 0 samples", "Moves 0 samples", "Moves 1 sample", "Moves 4 samples"]
  expect tab.texts(css(".preview h3")) == ["None of the 36 sample messages would move"]

  // Noor's "Sales targets for spring" stays put, since a stop rule already kept it in the Inbox.
  tab.click("Turn off Priya’s rule “Shop offers”")
  expect page.moved(tab) == [
    "Flash sale: 40% off paper cups",
    "Last day of our winter sale",
    "Wholesale prices on lids, this week only",
    "Sales figures for December",
  ]
  expect tab.texts(css(".preview h3")) == ["4 of the 36 sample messages would also move"]
  expect page.lost(tab) == List.filled(4, Text("Priya › Promotions"))
  expect page.gained(tab) == List.filled(4, Text("Priya › Inbox"))
}

test "the chosen fix is the one applied, and it lasts through a reload" {
  tab = solve(101, "Priya › Promotions")
  tab.click("Turn off Priya’s rule “Shop offers”")
  tab.click("Apply this fix")
  expect tab.is_visible("Turn off Priya’s rule “Shop offers”.")
  expect not tab.is_visible("Change the sender")
  tab.click("Next ticket")
  expect tab.address() == "/tickets/102"

  tab.visit("/")
  tab.reload()
  expect tab.texts(css(".progress")) == ["1 of 10 fixed"]
  tab.visit("/callers/priya")
  tab.click("priya@")
  for _ in 0..2 { tab.click("Don’t know") }
  expect page.places(tab) == ["Quarantine", "Priya › Inbox", "Priya › Junk"]
}

test "a fix can be undone, but not over a later change" {
  tab = solve(101, "Priya › Promotions")
  tab.click("Apply this fix")
  tab.click("Undo the fix")
  expect tab.is_visible("Apply this fix") and tab.is_visible("Change the sender")
  expect open_tab("/").texts(css(".progress")) == ["0 of 10 fixed"]

  tab.click("Apply this fix")
  other = open_tab("/tickets/103")
  hear_out(other)
  other.click("Apply this fix")
  expect tab.is_visible("Fix applied") and not tab.is_visible("Undo the fix")
  expect open_tab("/").texts(css(".progress")) == ["2 of 10 fixed"]
}

test "a fix that isn't enough says so, before and after it's applied" {
  tab = solve(106, "Elif › Deleted Items")
  expect page.fix_badges(tab) == ["Fixes it", "Not enough", "Not enough"]
  tab.click("Turn off Elif’s rule “Automatic notices”")
  expect tab.texts(css(".effect"))
    == ["It still wouldn’t get to Elif’s Inbox, but could go to Paperwork or Tracking."]
  tab.click("Apply this fix")
  expect tab.has_text(css(".applied"), "the ticket stays open")
}

test "when the settings change under a call, its answers stay and its looks go" {
  tab = solve(101, "Priya › Promotions")
  other = open_tab("/tickets/103")
  hear_out(other)
  other.click("Apply this fix")
  expect tab.is_visible("The settings have changed, so the folders need another look.")
  expect page.notes(tab).size == 3 and page.places(tab).size == 2
}

test "a fix that moves every sample lists them all" {
  tab = open_with(everything_to_sam(), "/callers/sam")
  tab.click("sam@")
  tab.click("It’s in Sam › Later")
  expect tab.texts(css(".fix label small")) == ["Moves 36 samples"]
  expect tab.texts(css(".preview h3")) == ["36 of the 36 sample messages would also move"]
  expect page.moved(tab) == samples.map(sample => sample.subject.line)
}

test "a sample that would stop bouncing, or stop leaving the company, is listed" {
  tab = open_tab("/tickets/104")
  hear_out(tab)
  rule_out(tab, "Dana")
  expect page.moved(tab) == ["Promote your listing today", "Weekend barista role"]
  expect page.lost(tab) == ["Bounced by jobs@", "Bounced by jobs@"]
  expect page.gained(tab) == ["Dana › Job boards", "Dana › Inbox"]

  tab.visit("/tickets/107")
  hear_out(tab)
  rule_out(tab, "Noor")
  expect page.moved(tab) == ["Payment sent to Finca Clara", "Payment run for Friday"]
  expect page.lost(tab) == List.filled(2, Text("Sent outside to nh.backup@quickmail.example"))
}
