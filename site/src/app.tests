import test_tabs { css, open_tab }

with test_tabs

test "the first screen lists the tickets, and each leads to its caller" {
  tab = open_tab("/")
  expect tab.count(css(".ticket")) == 7
  tab.click("An invoice is overdue")
  expect tab.address() == "/tickets/102" and tab.has_text(css("h1"), "Marcus Bell")
}

test "an address that leads nowhere says so" {
  tab = open_tab(each("/tickets/9", "/callers/sales", "/callers/nobody", "/elsewhere"))
  expect tab.texts(css("h1")) == ["Return to sender"]
}
