// Calls about mail from people whom the company doesn't list.
import test_tabs { css, open_tab }
import ../demo/harbor_finch { at, bank, original }
import ../mail/office { rule }
import ../mail/rules { Condition }
import ./page
import ./steps { enter, open_with }

with test_tabs

test "mail from an unlisted sender is found, and the exception for them survives the editor" {
  tab = open_tab("/callers/marcus")
  tab.click("marcus@")
  enter(tab, "Sender", " Loans@TidewaterBank.example ")
  enter(tab, "Subject", "Your loan review")
  expect page.notes(tab)[1] == "loans@tidewaterbank.example"
  expect page.places(tab) == ["Marcus › Bank"]

  tab.click("It’s in Marcus › Bank")
  expect page.blamed(tab) == ["Marcus’s rule 1, “Bank mail”"]
  tab.click("Skip “Bank mail” when it’s from loans@tidewaterbank.example")
  expect tab.texts(css(".is-chosen .badge")) == ["Fixes it"]
  expect tab.texts(css(".is-chosen label small")) == ["Moves 0 samples"]

  tab.click("Apply this fix")
  tab.click("See it in the settings")
  tab.click("Edit Bank mail")
  expect tab.value("Condition 2: value") == "loans@tidewaterbank.example"
  tab.click("Save the rule")
  expect tab.count(css("dialog")) == 0
    and tab.texts(css(".rule p"))[0]
      == "If it’s from anyone at tidewaterbank.example, unless it’s from loans@tidewaterbank.example, move it to Bank."
}

test "an unknown sender may be an unlisted person at a domain that a rule names" {
  var company = original
  company.known_mailbox(at("marcus")).rules[0].conditions
    .push(Condition { test: :from(bank), is_exception: true })
  tab = open_with(company, "/callers/marcus")
  tab.click("marcus@")
  expect page.heading(tab) == ["Who sent it?"]
  tab.click("Don’t know")
  enter(tab, "Subject", "Your loan review")
  expect page.places(tab) == ["Marcus › Inbox", "Marcus › Bank"]

  tab.click("It’s in Marcus › Bank")
  expect page.blamed(tab) == ["Marcus’s rule 1, “Bank mail”"]
  expect page.fixes(tab) == ["Turn off Marcus’s rule “Bank mail”"]
}

test "what isn't an address is refused with a sentence, and isn't noted" {
  tab = open_tab("/callers/dana")
  tab.click("jobs@")
  for typed in ["loans", "a@b@c.example", "@c.example", "two words@c.example", "@postbox.example"] {
    enter(tab, "Sender", typed)
    expect tab.texts(css(".step [role=alert]"))
      == ["An address needs one @, with text on both sides and no spaces."]
    expect page.notes(tab) == ["jobs@"]

    // A list of suggestions would cover the sentence.
    expect tab.texts(css("[role=option]")).is_empty()
  }
}

test "a listed address means that person, and any at the company's domain is inside" {
  tab = open_tab("/callers/dana")
  tab.click("jobs@")
  enter(tab, "Sender", "ALERTS@tidewaterbank.example")
  expect page.notes(tab) == ["jobs@", "Tidewater Bank"]
  tab.click("It had none")
  expect page.heading(tab) == ["jobs@ turned it away"]

  tab.click("Change the sender")
  enter(tab, "Sender", "printer@harborfinch.example")
  expect page.places(tab) == ["Dana › Inbox"]
}

test "an address that's part of a listed one isn't taken for it" {
  tab = open_tab("/callers/dana")
  tab.click("jobs@")
  enter(tab, "Sender", "lind@postbox.example")
  expect page.notes(tab) == ["jobs@", "lind@postbox.example"]
}

test "no fix is made from “Anyone else outside”" {
  tab = open_tab("/callers/priya")
  tab.click("priya@")
  enter(tab, "Sender", "Anyone else outside")
  enter(tab, "Subject", "Sale of the old van")
  tab.click("It’s in Priya › Promotions")
  expect page.notes(tab)[1] == "Anyone else outside"
  expect page.fixes(tab) == ["Turn off Priya’s rule “Shop offers”"]
}

test "“Anyone else outside” is matched by no rule, even one that an old fix made for it" {
  var company = original
  company.known_mailbox(at("sam")).rules = [
    rule([:from("someone@elsewhere.example")], :move("Someone")),
    rule([:from_domain("elsewhere.example")], :move("Elsewhere")),
  ]
  tab = open_with(company, "/callers/sam")
  enter(tab, "Sender", "anyone")
  tab.click("It had none")
  expect page.places(tab) == ["Sam › Inbox"]
}
