import ../loops/search { loops_in }
import ./company { Forwarding }
import ./office { away, filter_rule, group, landed, lists_of, mail, mailbox, office, rule }

fn ends(company: Company, message: Message) -> List<Ending> {
  endings(company, deliver(company, message))
}

test "someone who's in a group twice gets one copy" {
  company = office([
    ("all@in", group(["team@in", "ada@in"])),
    ("team@in", group(["ada@in", "bo@in"])),
    ("ada@in", mailbox()),
    ("bo@in", mailbox([rule([:sent_to("all@in")], :move("News"))])),
  ])
  expect ends(company, mail("all@in")) == [landed("ada@in", "Inbox"), landed("bo@in", "News")]
  expect ends(company, mail("team@in")) == [landed("ada@in", "Inbox"), landed("bo@in", "Inbox")]
  expect loops_in(deliver(company, mail("all@in"))).is_empty()
}

test "a closed group refuses only outsiders" {
  company =
    office([("team@in", group(["ada@in"], accepts_outsiders: false)), ("ada@in", mailbox())])
  expect ends(company, mail("team@in")) == [:refused("team@in")]
  expect ends(company, mail("team@in", sender: "ada@in")) == [landed("ada@in", "Inbox")]
}

test "a forwarded mailbox runs its rules only if it keeps a copy" {
  rules = [rule([], :move("Kept")), rule([], :forward("cy@in"))]
  gone = office([("ada@in", away("ada@home", rules: rules))])
  expect ends(gone, mail("ada@in")) == [:left_company("ada@home")]

  kept = office([("ada@in", away("ada@home", keeps_copy: true, rules: rules))])
  expect ends(kept, mail("ada@in"))
    == [landed("ada@in", "Kept"), :left_company("ada@home"), :no_such_address("cy@in")]
}

test "a quarantined message gets to no group or mailbox, and doesn't bounce" {
  company = office(
    [("team@in", group(["ada@in"], accepts_outsiders: false)), ("ada@in", away("ada@home"))],
    [filter_rule([:subject_has("password")], :quarantine)],
  )
  for address in ["team@in", "ada@in", "gone@in"] {
    expect ends(company, mail(address, subject: "Password")) == [:landed(quarantine)]
  }

  expect ends(company, mail("team@in")) == [:refused("team@in")]
  expect ends(company, mail("team@in", "bo@in", "Password")) == [:left_company("ada@home")]
}

test "junk runs no rules, but is forwarded first, and the next mailbox judges its own copy" {
  var company = office(
    [
      ("ada@in", away("bo@in", keeps_copy: true, rules: [rule([], :forward("ada@home"))])),
      ("bo@in", mailbox([rule([], :forward("cy@in"))], lists_of(safe: ["out"]))),
      ("cy@in", mailbox()),
    ],
    [filter_rule([], :mark)],
  )
  others: List<Ending> = [landed("bo@in", "Inbox"), landed("cy@in", "Junk")]
  expect ends(company, mail("ada@in")) == [landed("ada@in", "Junk")] + others

  company.known_mailbox("ada@in").forwarding = Forwarding { to: "bo@in", keeps_copy: false }
  expect ends(company, mail("ada@in")) == others
}

test "a safe sender's mail is quarantined all the same" {
  company =
    office([("ada@in", mailbox([], lists_of(safe: ["xi@out"])))], [filter_rule([], :quarantine)])
  expect ends(company, mail("ada@in")) == [:landed(quarantine)]
}

test "mail from inside is untouched, even by entries that Settings would refuse" {
  company = office(
    [("ada@in", mailbox([], lists_of(blocked: ["in", "bo@in"])))],
    [filter_rule([], each(:quarantine, :mark))],
  )
  expect ends(company, mail("ada@in", each("bo@in", "cy@in"))) == [landed("ada@in", "Inbox")]
}
