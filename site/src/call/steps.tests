// What a technician does, for the page's tests.
import json
import test_tabs { BrowserTab, css, open_blank_tab, open_tab }
import ../mail/company { Company }
import ../settings { changes_in }

// Opens the page in a browser that has this company's settings saved.
pub fn open_with(company: Company, path: Str) -> BrowserTab {
  tab = open_blank_tab()
  tab.visit("/")
  tab.store(:local, "settings", json.encode(changes_in(company)))
  tab.visit(path)
  tab
}

// Notes down whatever the caller says, until there are no more questions.
pub fn hear_out(tab: BrowserTab) {
  while tab.is_visible("Note that down") { tab.click("Note that down") }
}

pub fn enter(tab: BrowserTab, field: Str, text: Str) {
  tab.type(field, text)
  tab.press("enter")
}

pub fn give_words(tab: BrowserTab, words: Str) {
  tab.type("Subject", words)
  tab.click("It had these words")
}

// Takes a walk-in in a new tab, and gives the address, asked or not, and the sender. With a
// subject, it says all that's asked about a message that has no attachments.
pub fn walk_in(caller: Str, address: Str, sender: Str, subject: Str? = none) -> BrowserTab {
  tab = open_tab("/callers/{caller}")
  if tab.is_visible("Give the address") { tab.click("Give the address") }
  tab.click(address)
  enter(tab, "Sender", sender)
  if subject is some(line) {
    enter(tab, "Subject", line)
    if tab.is_visible("No attachments") { tab.click("No attachments") }
  }

  tab
}

pub fn look_in(tab: BrowserTab, folder: Str, is_there: Bool) {
  tab.click("Open {folder}")
  tab.click(if is_there { "It’s here" } else { "Not here" })
}

// Looks in Quarantine, and in this person's Junk and Inbox, in vain.
pub fn rule_out(tab: BrowserTab, name: Str) {
  for place in ["Quarantine", "{name} › Junk", "{name} › Inbox"] { look_in(tab, place, false) }
}

// Takes a ticket, notes down what the caller says, and finds the message in this folder.
pub fn solve(ticket: Int, folder: Str) -> BrowserTab {
  tab = open_tab("/tickets/{ticket}")
  hear_out(tab)
  look_in(tab, folder, true)
  tab
}

// Gives the lines that were copied.
pub fn copy_summary(tab: BrowserTab) -> List<Text> {
  tab.click("Copy a summary")
  (tab.copied() else panic("nothing was copied")).split('\n').list().map(line => Text(line))
}

// Moves the last rule in Settings up one place, by the keyboard.
pub fn raise_last_rule(tab: BrowserTab) {
  tab.focus(css(".rules li:last-child > button"))
  for key in ["space", "up", "space"] { tab.press(key) }
}
