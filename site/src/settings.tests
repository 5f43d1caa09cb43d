import test_tabs { css, open_blank_tab }

test "saved settings that make no sense are ignored" with test_tabs {
  tab = open_blank_tab()
  tab.visit("/")
  tab.store(
    :local,
    "settings",
    each(
      "not JSON",
      `{"entries":{"priya@harborfinch.example":{"group":{"name":"","members":[]}}}}`,
    ),
  )
  tab.visit("/tickets/101")
  expect tab.texts(css("#step")) == ["Which address was it sent to?"]
}
