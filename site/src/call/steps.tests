// What a technician does, for the page's tests.
import test_tabs { BrowserTab }

// Notes down whatever the caller says, until there are no more questions.
pub fn hear_out(tab: BrowserTab) {
  while tab.is_visible("Note that down") { tab.click("Note that down") }
}

pub fn look_in(tab: BrowserTab, folder: Str, is_there: Bool) {
  tab.click("Open {folder}")
  tab.click(if is_there { "It’s here" } else { "Not here" })
}
