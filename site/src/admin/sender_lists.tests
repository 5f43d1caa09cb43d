import test_tabs { BrowserTab, css, open_tab }
import ../call/steps { enter }

with test_tabs

fn on_list(tab: BrowserTab, standing: Standing) -> List<Text> {
  tab.texts(css(if standing == :blocked { ".blocked li span" } else { ".safe li span" }))
}

test "an entry is tidied and listed once, and adding it to one list takes it off the other" {
  tab = open_tab("/settings/dana")
  enter(tab, "New blocked sender", " PostBox.example ")
  enter(tab, "New blocked sender", "postbox.example")
  enter(tab, "New safe sender", "greta.lind@postbox.example")
  expect on_list(tab, :blocked) == ["postbox.example"] and tab.value("New blocked sender") == ""
  expect on_list(tab, :safe) == ["greta.lind@postbox.example"]

  enter(tab, "New blocked sender", "Greta.Lind@postbox.example")
  tab.reload()
  expect on_list(tab, :blocked) == ["postbox.example", "greta.lind@postbox.example"]
  expect on_list(tab, :safe).is_empty()
}

test "what can't be an entry is refused with a sentence, and stays in the field" {
  tab = open_tab("/settings/dana")
  field = each("New blocked sender", "New safe sender")
  for (typed, why) in [
    ("postbox", EntryRefusal.unreadable),
    ("a b.example", :unreadable),
    ("Greta Lind", :unreadable),
    ("harborfinch.example", :inside),
    ("owen@harborfinch.example", :inside),
  ] {
    enter(tab, field, typed)
    expect tab.texts(css(".senders [role=alert]")) == [advice(why)] and tab.value(field) == typed
  }

  expect tab.is_disabled("Reset the company")
  tab.click("sam@")
  expect tab.count(css(".senders [role=alert]")) == 0 and tab.value(field) == ""
}

test "a list that's emptied stays empty, until the company is reset" {
  tab = open_tab("/settings/invoices")
  tab.click("Remove cafelumen.example")
  tab.reload()
  expect on_list(tab, :blocked).is_empty()
  for step in ["Reset the company", "Put them back"] { tab.click(step) }
  expect on_list(tab, :blocked) == ["cafelumen.example"]
}
