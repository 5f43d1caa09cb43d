// The loops that a conclusion reports, and those that a fix warns of.
import test_tabs { BrowserTab, css, open_tab }
import ../demo/harbor_finch { at, original }
import ../demo/variants { two_loops, unfiltered }
import ../mail/company { Company, Forwarding }
import ../mail/office { rule }
import ./page
import ./steps { copy_summary, enter, hear_out, open_with }

with test_tabs

fn looped_lines(tab: BrowserTab) -> List<Text> {
  copy_summary(tab).filter(line => line.contains(" through: "))
}

// Concludes a call in which one loop is certain, and the other depends on the attachments.
fn trace_two_loops() -> BrowserTab {
  tab = open_with(two_loops(), "/callers/sam")
  tab.click("Don’t know")
  tab.click("It had none")
  tab.click("Don’t know")
  tab.click("It’s in Sam › Later")
  tab
}

test "a loop is reported with its three addresses, and not the group that led into it" {
  tab = open_tab("/tickets/103")
  hear_out(tab)
  expect page.blamed(tab) == ["Lena’s forwarding"]
  expect page.loop_members(tab) == ["lena@", "cover@", "tomas@"]
  expect page.about_endings(tab) == [
    "No mailbox on the route that’s shown kept a copy. It may also have gone to sales@, roastery@, marcus@, dana@ and sam@. Colleagues’ copies aren’t followed.",
  ]
}

test "a message that only went round a loop ended up nowhere" {
  var company = original
  company.known_group(at("everyone")).members.retain(member => member != at("support"))
  tab = open_with(company, "/tickets/103")
  hear_out(tab)
  expect page.about_endings(tab) == ["Nowhere. No mailbox on its path kept a copy."]
}

test "every loop is shown, drawn and copied, and one that isn't certain says so" {
  tab = trace_two_loops()
  expect page.loop_titles(tab)
    == ["It went round a forwarding loop", "It may have gone round a forwarding loop"]
  expect page.loop_members(tab) == ["lena@", "cover@", "tomas@", "owen@", "roastery@"]
  expect tab.count(css(".hop.in-loop")) == 5

  expect copy_summary(tab)[2..] == [
    "Looped through: lena@harborfinch.example, cover@harborfinch.example, tomas@harborfinch.example",
    "May have looped through: owen@harborfinch.example, roastery@harborfinch.example",
    "Ended up: Sam › Later",
    "May have ended up: Owen › Inbox",
    "May have ended up: Elif › Paperwork",
    "May have ended up: Elif › Inbox",
  ]
}

test "each of three explanations has its own loops, and says that it's by elimination" {
  var company = original
  company.known_group(at("everyone")).members.retain(member => member != at("sam"))
  company.known_mailbox(at("sam")).rules = [
    rule([:has_large_attachments], :redirect("sam@home.example"), stops: true),
    rule([:has_attachments], :redirect(at("lena")), stops: true),
    rule([], :redirect("sam@away.example")),
  ]

  tab = open_with(company, "/callers/sam")
  tab.click("Don’t know")
  tab.click("It had none")
  tab.click("Don’t know")
  for (number, loops) in [(1, 0), (2, 1), (3, 0)] {
    tab.click("Explanation {number}")
    expect page.blamed(tab) == ["Sam’s rule {number}, “A rule”"]
    expect tab.count(css(".loop")) == loops and tab.count(css(".caveat")) == 1
  }
}

test "a loop that's certain is shown once, and an address that may be in it is a perhaps" {
  var company = original
  company.known_mailbox(at("tomas")).rules.push(rule([:has_attachments], :forward(at("support"))))
  tab = open_with(company, "/callers/lena")
  enter(tab, "Sender", "Dana Okafor")
  enter(tab, "Subject", "Welcome back")
  tab.click("Don’t know")
  expect page.loop_titles(tab) == ["It went round a forwarding loop"]
  expect page.loop_members(tab) == ["lena@", "cover@", "tomas@", "support@ (perhaps)"]
  expect looped_lines(tab)
    == ["Looped through: {at("lena")}, {at("cover")}, {at("tomas")}, {at("support")} (perhaps)"]

  tab.click("Keep a copy in Lena’s mailbox")
  expect page.warnings(tab) == ["It could still loop through lena@, cover@, tomas@ and support@."]
}

const colleagues: List<Text> = [
  "priya", "marcus", "dana", "sam", "owen", "elif", "noor", "invoices",
]

// Tomás forwards a different phrase to each of these, and everything comes back to him.
fn all_back_to_tomas(targets: [Text]) -> Company {
  var company = unfiltered()
  for name in colleagues {
    edit mailbox = company.known_mailbox(at(name))
    mailbox.rules.clear()
    mailbox.forwarding = Forwarding { to: at("tomas"), keeps_copy: false }
  }

  company.known_mailbox(at("tomas")).rules =
    targets.map(name => rule([:subject_has("<{name}>")], :forward(at(name))))
  company
}

test "many loops through one address are shown as one" {
  set_time_limit(120s)
  targets = colleagues + each<List<Text>>([], ["lena", "cover", "support"])
  tab = open_with(all_back_to_tomas(targets), "/callers/tomas")
  for step in ["Give the address", "tomas@", "Don’t know", "It’s in Tomás › Inbox"] {
    tab.click(step)
  }

  expect tab.count(css(".loop")) == 1
  expect page.loop_titles(tab) == ["It may have gone round a forwarding loop"]
  expect page.loop_members(tab) == ["tomas@"] + targets.map(name => "{name}@")
  expect looped_lines(tab).size == 1 and tab.count(css(".preview .alert")) == 1
}

test "a fix that leaves a loop names its addresses" {
  tab = open_tab("/tickets/103")
  hear_out(tab)
  tab.click("Keep a copy in Lena’s mailbox")
  expect tab.is_visible("It could still loop through lena@, cover@ and tomas@.")
}

test "a fix warns of each loop that it leaves, even one that isn't certain" {
  tab = trace_two_loops()
  tab.click("Turn off Sam’s rule “Put off”")
  expect page.warnings(tab) == [
    "It could still loop through lena@, cover@ and tomas@.",
    "It could still loop through owen@ and roastery@.",
  ]
  tab.click("Turn off Lena’s forwarding")
  expect page.warnings(tab) == ["It could still loop through owen@ and roastery@."]
}

test "a fix that moves no sample warns of those that it would send round a loop" {
  tab = open_tab("/callers/tomas")
  for step in ["Give the address", "sales@"] { tab.click(step) }
  enter(tab, "Sender", "Noor Haddad")
  enter(tab, "Subject", "Refund")
  tab.click("It’s in Priya › Inbox")
  expect page.fixes(tab) == ["Add Tomás to sales@"]
  expect tab.texts(css(".preview h3")) == ["None of the 36 sample messages would move"]
  expect tab.texts(css(".preview .alert li")) == [
    "“Sales targets for spring” would go round tomas@, lena@ and cover@.",
    "“Do you do gift boxes?” would go round tomas@, lena@ and cover@.",
  ]
}

test "a sample that a fix both moves and sends round a loop is named for each" {
  var company = original
  company.known_mailbox(at("marcus")).rules
    .push(rule([:subject_has("statement")], :forward(at("invoices"))))
  tab = open_with(company, "/callers/marcus")
  for step in ["Give the address", "invoices@"] { tab.click(step) }
  enter(tab, "Sender", "Northstar Tracking")
  enter(tab, "Subject", "Freight bill")
  for step in ["Attachments, up to 10 MB", "It’s in Billing › Inbox"] { tab.click(step) }
  expect page.fixes(tab) == ["Give Billing a new first rule, “From Northstar Tracking”"]
  expect page.moved(tab) == ["Statement of account"]
  expect tab.texts(css(".preview .alert li"))
    == ["“Statement of account” would go round invoices@ and marcus@."]
}
