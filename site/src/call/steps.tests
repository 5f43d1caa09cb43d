// What a technician does, for the page's tests.
import json
import test_tabs { BrowserTab, open_blank_tab }
import ../demo/harbor_finch { at, original }
import ../mail/company { Company, Forwarding }
import ../mail/rules { Condition, Rule }
import ../settings { changes_in }

// Opens the page in a browser that has this company's settings saved.
pub fn open_with(company: Company, path: Str) -> BrowserTab {
  tab = open_blank_tab()
  tab.visit("/")
  tab.store(:local, "settings", json.encode(changes_in(company)))
  tab.visit(path)
  tab
}

// Notes down whatever the caller says, until there are no more questions.
pub fn hear_out(tab: BrowserTab) {
  while tab.is_visible("Note that down") { tab.click("Note that down") }
}

pub fn enter(tab: BrowserTab, field: Str, text: Str) {
  tab.type(field, text)
  tab.press("enter")
}

pub fn give_words(tab: BrowserTab, words: Str) {
  tab.type("Subject", words)
  tab.click("It had these words")
}

pub fn look_in(tab: BrowserTab, folder: Str, is_there: Bool) {
  tab.click("Open {folder}")
  tab.click(if is_there { "It’s here" } else { "Not here" })
}

// Looks in Quarantine, and in this person's Junk and Inbox, in vain.
pub fn rule_out(tab: BrowserTab, name: Str) {
  for place in ["Quarantine", "{name} › Junk", "{name} › Inbox"] { look_in(tab, place, false) }
}

// Sam files everything. He also sends it into Lena's loop, and any attachments into one of Owen's.
pub fn two_loops() -> Company {
  var company = original
  company.known_group(at("everyone")).members.retain(member => member != at("sam"))
  company.known_mailbox(at("owen")).forwarding = Forwarding { to: at("roastery"), keeps_copy: true }
  company.known_mailbox(at("sam")).rules = [
    Rule { name: "To Lena", conditions: [], action: :forward(at("lena")) },
    Rule {
      name: "To Owen",
      conditions: [Condition { test: :has_attachments }],
      action: :forward(at("owen")),
    },
    Rule { name: "Put off", conditions: [], action: :move("Later") },
  ]
  company
}

// Concludes a call in which one loop is certain, and the other depends on the attachments.
pub fn trace_two_loops() -> BrowserTab {
  tab = open_with(two_loops(), "/callers/sam")
  tab.click("Don’t know")
  tab.click("It had none")
  tab.click("Don’t know")
  tab.click("It’s in Sam › Later")
  tab
}

pub fn unfiltered() -> Company { Company { ..original, filter: [] } }

// Every sample gets to Sam, who files it.
pub fn everything_to_sam() -> Company {
  var company = unfiltered()
  for address in original.mailboxes() {
    company.known_mailbox(address).forwarding = Forwarding { to: at("sam"), keeps_copy: true }
  }

  company.known_group(at("jobs")).accepts_outsiders = true
  edit sam = company.known_mailbox(at("sam"))
  sam.forwarding = none
  sam.rules = [Rule { name: "Put off", conditions: [], action: :move("Later") }]
  company
}
