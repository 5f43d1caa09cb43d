import test_tabs { becomes_true, css, open_tab }
import ./call/steps { open_with }
import ./demo/variants { empty_roastery, two_loops }

test "each sample shows every copy's ending, and follows the settings" with test_tabs {
  tab = open_tab("/samples")
  tab.type(css("input[type=search]"), "fire drill")
  expect becomes_true(2s, () => tab.count(css(".outcomes")) == 1)
  expect tab.texts(css(".outcomes li")).sorted() == [
    "Dana › Inbox", "Elif › Inbox", "Loops through lena@, cover@ and tomas@", "Marcus › Inbox",
    "Noor › Inbox", "Owen › Inbox", "Priya › Announcements", "Sam › Inbox",
  ]

  open_tab("/settings/lena").type("Forward everything to", "Don’t forward")
  expect tab.texts(css(".outcomes li")).filter(text => text.starts_with("L")) == ["Lena › Inbox"]
}

test "a sample that goes round two loops shows them both" with test_tabs {
  tab = open_with(two_loops(), "/samples")
  tab.type(css("input[type=search]"), "fire drill")
  expect becomes_true(2s, () => tab.count(css(".outcomes")) == 1)
  expect tab.texts(css(".outcomes li")).filter(text => text.starts_with("Loops"))
    == ["Loops through roastery@ and owen@", "Loops through lena@, cover@ and tomas@"]
}

test "a sample can end in Quarantine, or in Junk" with test_tabs {
  (search, ending) = each<(Text, Text)>(
    ("password", "Quarantine"),
    ("free lids", "Owen › Junk"),
    ("spring menu", "Billing › Junk"),
  )
  tab = open_tab("/samples")
  tab.type(css("input[type=search]"), search)
  expect becomes_true(2s, () => tab.texts(css(".outcomes li")) == [ending])
}

test "just the samples for a group with no members end up nowhere" with test_tabs {
  tab = open_with(empty_roastery(), "/samples")
  tab.type(css("input[type=search]"), "nowhere")
  expect becomes_true(2s, () => tab.texts(css(".outcomes li")) == ["Nowhere", "Nowhere"])
  expect tab.is_visible("Twelve sacks arrive on Tuesday")
  expect tab.is_visible("Cupping scores for the new lots")
}

// The table knows a row by its subject.
expect Set.of(samples.map(sample => sample.subject.line)).size == samples.size
