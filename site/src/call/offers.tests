// Calls in which an answer is taken back, and isn't asked again.
import test_tabs { BrowserTab, css, open_tab }
import ./steps { enter, hear_out, look_in }

with test_tabs

fn notes(tab: BrowserTab) -> List<Text> { tab.texts(css(".notes strong")) }
fn fixes(tab: BrowserTab) -> List<Text> { tab.texts(css(".fix label strong")) }

fn find_in_quarantine() -> BrowserTab {
  tab = open_tab("/tickets/108")
  hear_out(tab)
  look_in(tab, "Quarantine", true)
  tab
}

test "a sender that's taken back is offered through a reload, and brings its fix back" {
  tab = find_in_quarantine()
  (noted, offered) = (notes(tab), fixes(tab))
  tab.click("Change the sender")
  tab.reload()
  expect tab.texts(css("#step")) == ["The company filter quarantined it"] and fixes(tab).size == 1
  expect tab.count(css(".offer form.sender")) == 1

  enter(tab, "Sender", "courses@roastschool.example")
  expect notes(tab) == [noted[1], noted[0], "It’s there"]
  expect fixes(tab) == offered and offered.size == 2
  expect tab.count(css("form.sender")) == 0 and tab.is_focused(css("#step"))
}

test "a whole subject that's taken back is offered, so a typo can be mended" {
  tab = open_tab("/callers/priya")
  tab.click("priya@")
  enter(tab, "Sender", "marcus")
  enter(tab, "Subject", "Wholsale order")
  for step in ["It’s in Priya › Promotions", "Change the subject"] { tab.click(step) }
  expect tab.count(css(".offer form.subject")) == 1

  enter(tab, "Subject", "Wholesale order")
  expect notes(tab) == ["priya@", "Marcus Bell", "“Wholesale order”", "It’s there"]
  expect fixes(tab).size == 4
    and fixes(tab).has("Skip “Shop offers” when the subject contains “wholesale”")
}

test "attachments that are taken back are offered" {
  tab = open_tab("/callers/marcus")
  tab.click("invoices@")
  enter(tab, "Sender", "Mateo Quispe")
  enter(tab, "Subject", "Invoice 12")
  large = "Attachments, over 10 MB"
  for step in [large, "It’s in Billing › Large files", "Change the attachments"] { tab.click(step) }
  expect tab.texts(css(".culprit strong")) == ["Billing’s rule 1, “Park big files”"]
  expect tab.texts(css(".offer .choices button"))
    == ["No attachments", "Attachments, up to 10 MB", large]

  tab.click(large)
  expect notes(tab) == ["invoices@", "Mateo Quispe", "“Invoice 12”", large, "It’s there"]
  expect tab.count(css(".offer")) == 0
}
