// Calls in which an unknown detail decides how far a loop goes.
import test_tabs { BrowserTab, css }
import ../demo/harbor_finch { at, original }
import ../demo/variants { unfiltered }
import ../mail/company { Company, Forwarding }
import ../mail/office { rule }
import ./page
import ./steps { copy_summary, enter, open_with }

with test_tabs

fn looped_lines(tab: BrowserTab) -> List<Text> {
  copy_summary(tab).filter(line => line.contains(" through: "))
}

test "a loop that's certain is shown once, and an address that may be in it is a perhaps" {
  var company = original
  company.known_mailbox(at("tomas")).rules.push(rule([:has_attachments], :forward(at("support"))))
  tab = open_with(company, "/callers/lena")
  enter(tab, "Sender", "Dana Okafor")
  enter(tab, "Subject", "Welcome back")
  tab.click("Don’t know")
  expect page.loop_titles(tab) == ["It went round a forwarding loop"]
  expect page.loop_members(tab) == ["lena@", "cover@", "tomas@", "support@ (perhaps)"]
  expect looped_lines(tab)
    == ["Looped through: {at("lena")}, {at("cover")}, {at("tomas")}, {at("support")} (perhaps)"]

  tab.click("Keep a copy in Lena’s mailbox")
  expect page.warnings(tab) == ["It could still loop through lena@, cover@, tomas@ and support@."]
}

const colleagues: List<Text> = [
  "priya", "marcus", "dana", "sam", "owen", "elif", "noor", "invoices",
]

// Tomás forwards a different phrase to each of these, and everything comes back to him.
fn all_back_to_tomas(targets: [Text]) -> Company {
  var company = unfiltered()
  for name in colleagues {
    edit mailbox = company.known_mailbox(at(name))
    mailbox.rules.clear()
    mailbox.forwarding = Forwarding { to: at("tomas"), keeps_copy: false }
  }

  company.known_mailbox(at("tomas")).rules =
    targets.map(name => rule([:subject_has("<{name}>")], :forward(at(name))))
  company
}

test "many loops through one address are shown as one" {
  set_time_limit(120s)
  targets = colleagues + each<List<Text>>([], ["lena", "cover", "support"])
  tab = open_with(all_back_to_tomas(targets), "/callers/tomas")
  for step in ["Give the address", "tomas@", "Don’t know", "It’s in Tomás › Inbox"] {
    tab.click(step)
  }

  expect tab.count(css(".loop")) == 1
  expect page.loop_titles(tab) == ["It may have gone round a forwarding loop"]
  expect page.loop_members(tab) == ["tomas@"] + targets.map(name => "{name}@")
  expect looped_lines(tab).size == 1 and tab.count(css(".preview .alert")) == 1
}
