// What a conclusion blames, where it says the message ended up, and what it takes for granted.
import test_tabs { BrowserTab, css, open_tab }
import ../demo/harbor_finch { at, bank, original }
import ../demo/variants { empty_roastery }
import ../mail/company { Company, Forwarding }
import ../mail/office { rule }
import ../mail/rules { Rule }
import ./page
import ./steps { copy_summary, enter, hear_out, look_in, open_with, rule_out, solve }

with test_tabs

test "a misfiled message names the rule, and says what it does" {
  tab = solve(101, "Priya › Promotions")
  expect page.heading(tab) == ["A rule moved it to Promotions"] and tab.is_focused(css("#step"))
  expect page.blamed(tab) == ["Priya’s rule 2, “Shop offers”"]
  expect tab.texts(css(".culprit p")) == ["If the subject contains “sale”, move it to Promotions."]
  expect page.endings(tab) == ["Priya › Promotions"]
}

test "the stop rule is blamed for the forward that it hid" {
  tab = open_tab("/tickets/102")
  hear_out(tab)
  look_in(tab, "Marcus › Inbox", false)
  look_in(tab, "Billing › Large files", true)
  expect page.blamed(tab) == ["Billing’s rule 1, “Park big files”"]
  expect tab.has_text(css(".story"), "Rule 2, “Invoices to Marcus”")
}

test "a stop rule isn't blamed for hiding a rule that the message is known not to match" {
  tab = open_tab("/callers/marcus")
  tab.click("invoices@")
  tab.click("Don’t know")
  enter(tab, "Subject", "Photos from the harvest")
  tab.click("Don’t know")
  tab.click("It’s in Billing › Large files")
  expect page.blamed(tab) == ["Billing’s rule 2, “Invoices to Marcus”"]
  expect tab.has_text(css(".story"), "the message didn’t match it")
}

test "a stop rule is blamed with a caveat if the rule that it hid may not have matched" {
  tab = open_tab("/callers/marcus")
  tab.click("invoices@")
  enter(tab, "Sender", "Owen Pryce")
  tab.click("Attachments, over 10 MB")
  tab.click("It’s in Billing › Large files")
  expect page.blamed(tab) == ["Billing’s rule 1, “Park big files”"]
  expect page.caveats(tab) == ["Rule 2 might not have matched even without the stop."]
}

test "a rule that's off is blamed with a caveat if it may not have matched" {
  tab = open_tab("/settings/invoices")
  tab.click("Invoices to Marcus is on")
  tab.visit("/callers/marcus")
  tab.click("invoices@")
  enter(tab, "Sender", "Owen Pryce")
  for step in ["No attachments", "It’s in Billing › Inbox"] { tab.click(step) }
  expect page.blamed(tab) == ["Billing’s rule 2, “Invoices to Marcus”"]
  expect page.caveats(tab) == ["Rule 2 might not have matched even if it were on."]
}

test "a rule for other mail doesn't take the blame from a stop, or from a rule that's off" {
  is_on = each(true, false)
  var company = original
  edit listed = company.known_mailbox(at("invoices")).rules
  listed[1].is_on = is_on
  listed.insert(0, rule([:from(bank)], :forward(at("marcus"))))

  tab = open_with(company, "/tickets/102")
  hear_out(tab)
  look_in(tab, "Billing › Large files", true)
  expect page.blamed(tab) == [
    if is_on {
      "Billing’s rule 2, “Park big files”"
    } else {
      "Billing’s rule 3, “Invoices to Marcus”"
    },
  ]

  // Even with the rule off, the filter has asked for the subject.
  expect tab.count(css(".caveat")) == 0
}

test "an empty Quarantine, Junk and Inbox leave only the bounce" {
  tab = open_tab("/tickets/104")
  hear_out(tab)
  rule_out(tab, "Dana")
  expect page.heading(tab) == ["jobs@ turned it away"]
  expect page.endings(tab) == ["Bounced by jobs@"]
  expect tab.has_text(css(".caveat"), "an address that leads to Dana")
}

test "a message for a group that the caller isn't in is found with its members" {
  tab = open_tab("/tickets/105")
  hear_out(tab)
  look_in(tab, "Sam › Inbox", false)
  hear_out(tab)
  look_in(tab, "Owen › Inbox", true)
  expect page.heading(tab) == ["Sam isn’t in roastery@"]
  expect tab.texts(css(".culprit p")) == ["Owen and Elif."]
  expect page.endings(tab) == ["Owen › Inbox", "Elif › Inbox"]
}

test "a group with no members needs no look, and joining it only gives the caller copies" {
  tab = open_with(empty_roastery(), "/callers/owen")
  for step in ["Give the address", "roastery@"] { tab.click(step) }
  enter(tab, "Sender", "Dana Okafor")
  expect page.heading(tab) == ["Owen isn’t in roastery@"]
  expect tab.texts(css(".culprit p")) == ["Nobody."]
  expect page.fixes(tab) == ["Add Owen to roastery@"] and page.fix_badges(tab) == ["Fixes it"]
  expect page.moved(tab).size == 4 and page.lost(tab).is_empty()
  expect page.gained(tab) == List.filled(4, Text("Owen › Inbox"))
}

test "a redirect out of the company comes with a warning" {
  tab = open_tab("/tickets/107")
  hear_out(tab)
  rule_out(tab, "Noor")
  expect page.endings(tab) == ["Sent outside to nh.backup@quickmail.example"]
  expect tab.has_text(css(".story"), "someone else has the password")
}

test "looking is enough to settle it when nothing is known" {
  tab = open_tab("/callers/noor")
  for _ in 0..3 { tab.click("Don’t know") }
  tab.click("It’s in Noor › Inbox")
  expect page.heading(tab) == ["It’s in Noor’s Inbox"] and tab.count(css(".culprit")) == 0

  tab.visit("/callers/tomas")
  while tab.is_visible("Don’t know") { tab.click("Don’t know") }
  for place in ["Quarantine", "Tomás › Junk", "Tomás › Refunds"] {
    tab.click("It isn’t in {place}")
  }

  expect page.blamed(tab) == ["Tomás’s rule 2, “Away until March”"]
}

test "a look that no setting explains is a dead end, until it's taken back" {
  tab = open_tab("/tickets/106")
  hear_out(tab)
  look_in(tab, "Quarantine", false)
  for folder in ["Junk", "Tracking", "Paperwork", "Deleted Items"] {
    look_in(tab, "Elif › {folder}", false)
  }

  expect page.heading(tab) == ["Which address was it sent to?"]
  tab.click("Note that down")
  expect page.heading(tab) == ["No setting explains that"]
  tab.click("Look again in Elif › Deleted Items")
  look_in(tab, "Elif › Deleted Items", true)
  expect page.blamed(tab) == ["Elif’s rule 3, “Automatic notices”"]
}

test "two rules that share a folder both stay open, until a detail parts them" {
  tab = open_tab("/callers/marcus")
  tab.click("marcus@")
  for _ in 0..2 { tab.click("Don’t know") }
  tab.click("It’s in Marcus › Bank")
  expect page.heading(tab) == ["There are 2 possible explanations"]
  expect page.blamed(tab) == ["Marcus’s rule 2, “Statements”"]
  tab.click("Explanation 2")
  expect page.blamed(tab) == ["Marcus’s rule 1, “Bank mail”"]
  expect page.rule_badges(tab) == ["Doesn’t match", "Doesn’t match", "Runs", "Doesn’t match"]

  tab.click("Ask about the subject again")
  tab.type("Subject", "Your statement")
  tab.press("enter")
  expect page.blamed(tab) == ["Marcus’s rule 2, “Statements”"]
  expect page.heading(tab) == ["A rule moved it to Bank"]
}

test "a mailbox that has lost its forward to the caller isn't called a group" {
  tab = open_tab("/callers/marcus")
  tab.click("invoices@")
  open_tab("/settings/invoices").click("Delete Invoices to Marcus")
  enter(tab, "Sender", "Owen Pryce")
  tab.click("No attachments")
  tab.click("It’s in Billing › Inbox")
  expect page.heading(tab) == ["It went to invoices@, and not to Marcus"]
}

test "a copy that depends on an unknown detail is only a perhaps" {
  tab = open_tab("/callers/marcus")
  while tab.is_visible("Don’t know") { tab.click("Don’t know") }
  tab.click("It’s in Marcus › Inbox")
  expect page.endings(tab) == ["Marcus › Inbox", "Billing › Inbox (perhaps)"]
}

test "a message that colleagues got isn't said to have ended up nowhere" {
  var company = original
  company.known_group(at("support")).members.push(at("sam"))
  tab = open_with(company, "/tickets/103")
  hear_out(tab)
  expect page.about_endings(tab) == [
    "No mailbox on the route that’s shown kept a copy. It may also have gone to sam@, sales@, roastery@, marcus@ and dana@. Colleagues’ copies aren’t followed.",
  ]
}

test "the endings say which colleagues' copies they leave out" {
  tab = open_tab("/callers/noor")
  tab.click("everyone@")
  tab.click("Don’t know")
  tab.type("Subject", "Payment run")
  tab.press("enter")
  left_out = "It also went to support@, roastery@, marcus@, dana@, sam@ and priya@. Colleagues’ copies aren’t followed."
  expect page.endings(tab) == ["Sent outside to nh.backup@quickmail.example"]
  expect page.about_endings(tab) == [left_out]
  expect copy_summary(tab).last() == left_out
}

test "a copy that could have come another way doesn't prove where the message was sent" {
  var company = original
  company.known_mailbox(at("sam")).forwarding = Forwarding { to: at("owen"), keeps_copy: false }
  tab = open_with(company, "/tickets/105")
  hear_out(tab)
  look_in(tab, "Owen › Inbox", true)
  expect page.caveats(tab) == [
    "It was found only in a colleague’s mailbox, so this assumes that it was sent to an address that leads to Sam.",
  ]
}

test "a message that's in the caller's own folder isn't sought in other groups" {
  tab = open_tab("/callers/elif")
  for _ in 0..3 { tab.click("Don’t know") }
  tab.click("It’s in Elif › Paperwork")
  tab.click("Change the sender")
  tab.type("Sender", "owen")
  tab.press("enter")
  expect page.heading(tab) == ["No setting explains that"]
}

test "explanations that no question could part don't offer one" {
  var company = original
  for name in ["everyone", "roastery", "jobs"] { company.known_group(at(name)).members.clear() }
  for (one, other) in [("owen", "dana"), ("dana", "owen")] {
    company.known_mailbox(at(one)).rules = [
      rule([], :forward(at(other))),
      rule([:has_attachments], :forward(at("sam"))),
    ]
  }

  tab = open_with(company, "/callers/sam")
  tab.click("Don’t know")
  enter(tab, "Sender", "Priya Raman")
  for step in [
    "No attachments",
    "It isn’t in Sam › Inbox",
    "It’s in Owen › Inbox",
    "It’s in Dana › Inbox",
  ] {
    tab.click(step)
  }

  expect page.heading(tab) == ["There are 2 possible explanations"]
  expect tab.texts(css(".step > .muted")) == ["They all fit what’s known."]
}

fn cupping_for_sam() -> Company {
  var company = original
  company.known_mailbox(at("owen")).rules = [
    Rule { ..rule([:subject_has("cupping")], :forward(at("sam"))), name: "Cupping for Sam" },
  ]
  company
}

test "a member's rule for other mail isn't blamed when the caller isn't in the group" {
  tab = open_with(cupping_for_sam(), "/tickets/105")
  hear_out(tab)
  look_in(tab, "Owen › Inbox", true)
  expect page.heading(tab) == ["Sam isn’t in roastery@"]
  expect tab.texts(css(".story"))
    == ["Mail to that address gets to Sam only by way of a rule that this message doesn’t match."]
  expect page.fixes(tab) == ["Add Sam to roastery@"]
  expect page.fix_badges(tab) == ["Fixes it"]
  expect page.moved(tab) == ["Twelve sacks arrive on Tuesday"]
}

test "that rule is still blamed for mail that was sent to its own mailbox" {
  tab = open_with(cupping_for_sam(), "/callers/sam")
  tab.click("owen@")
  enter(tab, "Sender", "Elif Kaya")
  enter(tab, "Subject", "Roast schedule: we start at six")
  tab.click("It’s in Owen › Inbox")
  expect page.blamed(tab) == ["Owen’s rule 1, “Cupping for Sam”"]
}

fn forwarded_to_dana(take company: Company, name: Str) -> Company {
  company.known_mailbox(at(name)).forwarding = Forwarding { to: at("dana"), keeps_copy: false }
  company
}

// Marcus asks after Mateo's mail to Billing, whose mail all goes to Dana.
fn trace_past_billing(subject: Str, is_rule_on: Bool) -> BrowserTab {
  var company = forwarded_to_dana(original, "invoices")
  company.known_mailbox(at("invoices")).rules[1].is_on = is_rule_on
  tab = open_with(company, "/callers/marcus")
  tab.click("invoices@")
  enter(tab, "Sender", "Mateo Quispe")
  enter(tab, "Subject", subject)
  tab.click("It’s in Dana › Inbox")
  tab
}

test "forwarding isn't blamed for skipping a rule that doesn't match, or is off" {
  (subject, is_rule_on, trouble) = each<(Text, Bool, Text)>(
    ("Photos from the harvest", true, "the message didn’t match it"),
    ("Invoice 12", false, "it’s turned off"),
  )
  tab = trace_past_billing(subject, is_rule_on)
  expect page.blamed(tab) == ["Billing’s rule 2, “Invoices to Marcus”"]
  expect tab.has_text(css(".story"), trouble) and tab.count(css(".caveat")) == 0
}

test "forwarding that skipped a rule which matches is blamed, and the rule is named" {
  tab = trace_past_billing("Invoice 12", true)
  expect page.heading(tab) == ["Billing’s mail all goes to dana@"]
  expect page.blamed(tab) == ["Billing’s forwarding"]
  expect tab.texts(css(".story")) == [
    "Rule 2, “Invoices to Marcus”, is what passes mail on toward Marcus. It never ran, because forwarding that keeps no copy skips every rule.",
  ]
  expect tab.count(css(".caveat")) == 0
  expect page.fixes(tab).sorted()
    == ["Keep a copy in Billing’s mailbox", "Turn off Billing’s forwarding"]
}

test "forwarding is blamed with a caveat if the rule that it skipped may not have matched" {
  tab = open_with(forwarded_to_dana(cupping_for_sam(), "owen"), "/tickets/105")
  hear_out(tab)
  look_in(tab, "Dana › Inbox", true)
  expect page.notes(tab) == ["roastery@", "Owen Pryce", "It’s there"]
  expect page.blamed(tab) == ["Owen’s forwarding"]

  caveat = "Rule 1 might not have matched even without the forwarding."
  expect tab.has_text(css(".story"), "Rule 1, “Cupping for Sam”")
  expect page.caveats(tab) == [caveat]
  lines = copy_summary(tab)
  expect lines[0].contains("Rule 1, “Cupping for Sam”") and lines.last() == caveat
}
