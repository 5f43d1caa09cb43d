import test_tabs { BrowserTab, css, open_tab }
import ./call/page
import ./call/steps { hear_out, look_in, rule_out }

with test_tabs

test "the first screen lists the tickets, and each leads to its caller" {
  tab = open_tab("/")
  expect tab.count(css(".ticket")) == 10
  tab.click("An invoice is overdue")
  expect tab.address() == "/tickets/102" and tab.has_text(css("h1"), "Marcus Bell")
}

test "the first call goes as README.md shows it" {
  tab = open_tab("/")
  tab.click("Take the next call")
  for _ in 0..3 { tab.click("Note that down") }
  expect page.notes(tab) == ["Not known", "Inês Duarte", "“Wholesale order for February”"]
  expect page.heading(tab) == ["It could be in 2 folders"]

  look_in(tab, "Priya › Promotions", true)
  expect page.heading(tab) == ["A rule moved it to Promotions"]
  expect page.blamed(tab) == ["Priya’s rule 2, “Shop offers”"]

  tab.click("Skip “Shop offers” when the subject contains “wholesale”")
  expect tab.texts(css(".is-chosen .badge")) == ["Fixes it"]
  expect page.moved(tab) == ["Wholesale prices on lids, this week only"]
  expect page.lost(tab) == ["Priya › Promotions"] and page.gained(tab) == ["Priya › Inbox"]

  tab.click("Apply this fix")
  expect tab.is_visible("Fix applied") and tab.is_visible("Undo the fix")
  tab.click("Help desk")
  expect tab.texts(css(".progress")) == ["1 of 10 fixed"]
}

test "an address that leads nowhere says so" {
  tab = open_tab(each("/tickets/9", "/callers/sales", "/callers/nobody", "/elsewhere"))
  expect tab.texts(css("h1")) == ["Return to sender"]
}

test "the whole queue can be cleared, one call after another" {
  tab = open_tab("/")
  tab.click("Take the next call")
  hear_out(tab)
  look_in(tab, "Priya › Promotions", true)
  fix_and_go_on(tab)
  look_in(tab, "Billing › Large files", true)
  fix_and_go_on(tab)
  fix_and_go_on(tab)
  rule_out(tab, "Dana")
  fix_and_go_on(tab)
  look_in(tab, "Sam › Inbox", false)
  hear_out(tab)
  look_in(tab, "Owen › Inbox", true)
  fix_and_go_on(tab)
  look_in(tab, "Elif › Deleted Items", true)
  fix_and_go_on(tab)
  rule_out(tab, "Noor")
  fix_and_go_on(tab)
  look_in(tab, "Quarantine", true)
  fix_and_go_on(tab)
  look_in(tab, "Owen › Junk", true)
  fix_and_go_on(tab)
  look_in(tab, "Billing › Junk", true)
  tab.click("Apply this fix")
  tab.click("Back to the help desk")
  expect tab.texts(css(".progress")) == ["10 of 10 fixed"] and tab.count(css(".all-clear")) == 1
}

fn fix_and_go_on(tab: BrowserTab) {
  tab.click("Apply this fix")
  tab.click("Next ticket")
  hear_out(tab)
}

test "no screen is wider than a phone" {
  tab = open_tab(
    each(
      "/",
      "/tickets/103",
      "/callers/marcus",
      "/settings/invoices",
      "/settings/noor",
      "/settings/filter",
      "/samples",
    )
  )
  tab.resize(360, 740)
  hear_out(tab)
  expect not tab.overflows_horizontally(css("html"))
}

test "nothing that's clicked or typed at random breaks the page" {
  set_time_limit(120s)
  tab = open_tab(
    each("/tickets/102", "/tickets/105", "/callers/lena", "/settings/tomas", "/settings/filter")
  )
  tab.run_random_steps(60)
}
