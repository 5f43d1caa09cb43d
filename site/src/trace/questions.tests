import ../mail/company { Entry }
import ../mail/filter { FilterRule }
import ../mail/office { away, filter_rule, group, lists_of, mailbox, rule, rule_id }
import ../mail/rules { Rule }
import ./ada { call_from_ada }
import ./interview { Answer }
import ./survey { survey }

// The question that Ada is asked after she has given these answers.
fn asked_after(
  entries: [(Address, Entry)],
  answers: [Answer] = [],
  filter: List<FilterRule> = [],
) -> Question? {
  call = call_from_ada(entries, answers, filter)
  found = survey(call) else panic("too many")
  next_question(call.company, found.remaining, call.asked)
}

fn detail_after(rules: List<Rule>, answers: [Answer] = []) -> Detail? {
  asked_after([("ada@in", mailbox(rules)), ("all@in", group(["ada@in"]))], answers)?.detail
}

test "nothing is asked if no rule depends on anything" {
  expect detail_after([]) is none
  expect detail_after([rule([], :move("All"))]) is none
  expect detail_after([Rule { ..rule([:has_attachments], :move("Files")), is_on: false }]) is none
}

test "a rule below a stop is asked about only while the stop might miss" {
  rules = [
    rule([:has_attachments], :move("Files"), stops: true),
    rule([:from("xi@out")], :move("Xi")),
  ]
  expect detail_after(rules) == :attachments
  expect detail_after(rules, [:attachments(:small)]) is none
  expect detail_after(rules, [:attachments(:nothing)]) == :sender
  expect detail_after(rules, [:unknown(:attachments)]) == :sender
}

test "a second condition is asked about only while the first might be met" {
  rules = [rule([:from("xi@out"), :subject_has("sale")], :move("Offers"))]
  expect detail_after(rules, [:sender("yan@out")]) is none
  expect detail_after(rules, [:sender("xi@out")]) == :subject
  expect detail_after(rules, [:unknown(:sender)]) == :subject
  expect detail_after(rules, [:unknown(:sender), :unknown(:subject)]) is none
}

test "a rule that can never be reached with its condition met isn't asked about" {
  rules = [
    rule([:from("xi@out")], :move("Xi"), stops: true),
    rule([:from("xi@out"), :has_attachments], :move("Files")),
  ]
  expect detail_after(rules, [:unknown(:sender)]) is none
}

test "the address is asked first, but only if it's one that could have been used" {
  files = rule([:has_attachments], :move("Files"))
  expect detail_after([files, rule([:sent_to("all@in")], :move("News"))]) == :address
  expect detail_after([rule([:sent_to("other@in")], :move("News"))]) is none
}

test "a colleague's rules aren't asked about" {
  expect asked_after([
    ("all@in", group(["ada@in", "bo@in"])),
    ("ada@in", mailbox()),
    ("bo@in", mailbox([rule([:has_attachments], :move("Files"))])),
  ]) is none
}

test "a closed group makes the address matter, and then the sender" {
  entries: List<(Address, Entry)> = [
    ("team@in", group(["ada@in"], accepts_outsiders: false)),
    ("ada@in", mailbox()),
  ]
  expect asked_after(entries) == Question { detail: :address, reason: :detour("team@in") }
  expect asked_after(entries, [:address("team@in")])
    == Question { detail: :sender, reason: :closed_group("team@in") }
  expect asked_after(entries, [:address("ada@in")]) is none
}

test "the rules of a mailbox that mail is forwarded to are asked about" {
  entries: List<(Address, Entry)> = [
    ("ada@in", away("bo@in")),
    ("bo@in", mailbox([rule([:has_attachments], :move("Files"))])),
  ]
  expect asked_after(entries)
    == Question { detail: :attachments, reason: :rule(rule_id("bo@in", 0)) }
}

test "the address is asked if mail to one of them can't get to the caller at all" {
  entries: List<(Address, Entry)> = [
    ("ada@in", away("team@in")),
    ("team@in", group(["ada@in"], accepts_outsiders: false)),
  ]
  expect asked_after(entries, [:sender("xi@out")])
    == Question { detail: :address, reason: :detour("ada@in") }
}

test "a mailbox that only some of the mail gets to is a reason just if it has a setting" {
  ada = ("ada@in", mailbox([rule([:from("xi@out")], :forward("bo@in"))]))
  all = ("all@in", group(["ada@in", "bo@in"]))
  answers: List<Answer> = [:sender("yan@out")]
  expect asked_after([ada, all, ("bo@in", mailbox())], answers) is none
  for bo in [
    away("bo@home"),
    mailbox([rule([], :move("All"))]),
    mailbox([], lists_of(safe: ["out"])),
  ] {
    expect asked_after([ada, all, ("bo@in", bo)], answers)
      == Question { detail: :address, reason: :detour("bo@in") }
  }
}

test "a mailbox on the way is asked about before the caller's own" {
  entries: List<(Address, Entry)> = [
    ("ada@in", mailbox([rule([:from("xi@out")], :move("Xi"))])),
    ("desk@in", mailbox([rule([:has_attachments], :forward("ada@in"))])),
  ]
  expect asked_after(entries, [:unknown(:address)])?.detail == :attachments
}

test "a filter rule makes the sender matter, and its conditions only for mail from outside" {
  entries: List<(Address, Entry)> = [("ada@in", mailbox())]
  filter: List<FilterRule> = [
    filter_rule([:subject_has("password")], :quarantine),
    filter_rule([:has_attachments], :mark),
  ]
  expect asked_after(entries, [], filter) == Question { detail: :sender, reason: :filter_rule(0) }
  expect asked_after(entries, [:sender("bo@in")], filter) is none
  expect asked_after(entries, [:unknown(:sender)], filter)?.detail == :subject
  expect asked_after(entries, [:stranger, :subject("Password")], filter) is none
  expect asked_after(entries, [:stranger, :subject("Hi")], filter)
    == Question { detail: :attachments, reason: :filter_rule(1) }
}

test "a filter that couldn't catch the message asks nothing" {
  filter: List<FilterRule> = [
    FilterRule { ..filter_rule([], :quarantine), is_on: false },
    filter_rule([:from("bo@in"), :has_attachments], :quarantine),
    filter_rule([:subject_has("free")], :mark),
  ]
  expect asked_after([("ada@in", mailbox())], [:subject("Hi")], filter) is none
}

test "a blocked entry makes the sender matter, and junk's inbox rules aren't asked about" {
  files = rule([:has_attachments], :move("Files"))
  entries: List<(Address, Entry)> = [("ada@in", mailbox([files], lists_of(blocked: ["out"])))]
  expect asked_after(entries)
    == Question { detail: :sender, reason: :entry("ada@in", :domain("out")) }
  expect asked_after(entries, [:sender("xi@out")]) is none
  expect asked_after(entries, [:stranger])?.detail == :attachments
}

test "a safe entry makes the sender matter only for a message that could be junk" {
  entries: List<(Address, Entry)> = [
    ("ada@in", mailbox([], lists_of(safe: ["out"]))),
    ("desk@in", mailbox([rule([], :forward("ada@in"))], lists_of(safe: ["out", "far"]))),
  ]
  expect asked_after(entries, [:address("desk@in")]) is none

  // Among the marked cases, the filter itself no longer depends on the sender.
  call = call_from_ada(entries, [:address("desk@in")], [filter_rule([], :mark)])
  marked = (survey(call) else panic("too many")).remaining.filter(it => it.catcher == 0)
  expect next_question(call.company, marked, call.asked)
    == Question { detail: :sender, reason: :entry("desk@in", :domain("out")) }
}
