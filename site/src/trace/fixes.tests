import ../mail/company { Entry }
import ../mail/filter { FilterRule }
import ../mail/office { away, filter_rule, group, lists_of, mailbox, office, rule, rule_id }
import ./ada { call_from_ada, concluded }
import ./interview { Answer }

fn suggested(
  entries: [(Address, Entry)],
  answers: [Answer],
  filter: List<FilterRule> = [],
) -> List<Fix> {
  (call, explanation) = concluded(call_from_ada(entries, answers, filter))
  suggest(call, explanation)
}

test "a phrase that matched inside a word gets an exception for that word" {
  entries: List<(Address, Entry)> = [
    ("ada@in", mailbox([rule([:subject_has("sale")], :move("Offers"))])),
  ]
  id = rule_id("ada@in", 0)
  expect suggested(entries, [:subject("Re: Wholesale, please")])
    == [:add_exception(id, :subject_has("wholesale")), :turn_off(id)]
  expect suggested(entries, [:subject("Big sale!")]) == [:turn_off(id)]
  expect suggested(entries, [:words("Wholesale, pl")])
    == [:add_exception(id, :subject_has("wholesale")), :turn_off(id)]
  expect suggested(entries, [:words("sale")]) == [:turn_off(id)]
}

test "each forward and rule of a loop is offered once" {
  fixes =
    suggested([("ada@in", away("bo@in")), ("bo@in", mailbox([rule([], :redirect("ada@in"))]))], [])
  expect fixes == [:stop_forwarding("ada@in"), :keep_copy("ada@in"), :turn_off(rule_id("bo@in", 0))]
}

test "a hidden rule can move above the stop, which keeps the others in order" {
  (first, stop, other, pass_on) = (
    rule([], :move("A")),
    rule([], :move("B"), stops: true),
    rule([], :move("C")),
    rule([], :forward("ada@in")),
  )
  entries: List<(Address, Entry)> = [
    ("desk@in", mailbox([first, stop, other, pass_on])),
    ("ada@in", mailbox()),
  ]
  fixes = suggested(entries, [:address("desk@in")])
  expect fixes == [
    :move_up(rule_id("desk@in", 3), 1),
    :stop_stopping(rule_id("desk@in", 1)),
    :add_first_rule("desk@in", Rule { ..pass_on, name: "Pass everything on" }),
  ]
  expect fixes[0].applied_to(office(entries)).known_mailbox("desk@in").rules
    == [first, pass_on, stop, other]
}

test "a rule that's off can be turned on" {
  off = Rule { ..rule([], :forward("ada@in")), is_on: false }
  entries: List<(Address, Entry)> = [("desk@in", mailbox([off])), ("ada@in", mailbox())]
  fixes = suggested(entries, [:address("desk@in")])
  everything = Rule { ..rule([], :forward("ada@in")), name: "Pass everything on" }
  expect fixes == [:turn_on(rule_id("desk@in", 0)), :add_first_rule("desk@in", everything)]
  expect fixes[0].applied_to(office(entries)).known_mailbox("desk@in").rules[0].is_on
}

test "someone who was left out of a group can join it" {
  entries: List<(Address, Entry)> = [
    ("team@in", group(["bo@in"])),
    ("ada@in", mailbox()),
    ("bo@in", mailbox()),
  ]
  [fix] = suggested(entries, [:address("team@in")]) else panic("there's one fix")
  expect fix.applied_to(office(entries)).known_group("team@in").members == ["bo@in", "ada@in"]
}

test "two phrases in one word get one exception" {
  entries: List<(Address, Entry)> = [
    ("ada@in", mailbox([rule([:subject_has("whole"), :subject_has("sale")], :move("Offers"))])),
  ]
  expect suggested(entries, [:subject("Wholesale")]).size == 2
}

test "a redirect out of the company can only be turned off" {
  for (to, count) in [("bo@in", 3), ("ada@home", 1)] {
    fixes = suggested([("ada@in", mailbox([rule([], :redirect(to))]))], [:sender("xi@out")])
    expect fixes.size == count and fixes[0] == :turn_off(rule_id("ada@in", 0))
  }
}

test "a rule that missed is answered with a new one, for the sender if that's known" {
  picky = rule([:from("yan@out")], :forward("ada@in"))
  entries: List<(Address, Entry)> = [("desk@in", mailbox([picky])), ("ada@in", mailbox())]
  for_xi = Rule { ..rule([:from("xi@out")], :forward("ada@in")), name: "From xi@out" }
  expect suggested(entries, [:address("desk@in"), :sender("xi@out")])
    == [:add_first_rule("desk@in", for_xi)]
}

test "each link of a long loop can be broken, but a rule that never runs isn't one" {
  fixes = suggested(
    [
      ("ada@in", away("bo@in", rules: [rule([], :forward("cy@in"))])),
      ("bo@in", away("cy@in")),
      ("cy@in", away("di@in")),
      ("di@in", away("ada@in")),
    ],
    [],
  )
  expect fixes == [
    :stop_forwarding("ada@in"), :keep_copy("ada@in"), :stop_forwarding("bo@in"),
    :stop_forwarding("cy@in"), :stop_forwarding("di@in"),
  ]
}

test "a filter rule gets an inbox rule's exceptions, and a mark can be met with a safe sender" {
  entries: List<(Address, Entry)> = [("ada@in", mailbox())]
  answers: List<Answer> = [:sender("xi@out"), :subject("Freeze")]
  (hold, mark) =
    (filter_rule([:subject_has("free")], :quarantine), filter_rule([:subject_has("free")], :mark))
  for_rule: List<Fix> = [
    :add_filter_exception(0, :subject_has("freeze")),
    :add_filter_exception(0, :from("xi@out")),
    :turn_off_filter_rule(0),
  ]
  expect suggested(entries, answers, [hold]) == for_rule
  expect suggested(entries, answers, [mark]) == for_rule + [Fix.make_safe("ada@in", "xi@out")]
  expect suggested(entries, [:stranger, :subject("Free")], [mark]) == [:turn_off_filter_rule(0)]
}

test "a blocked entry can be removed, and a domain's can be overruled in its own mailbox" {
  desk = mailbox([rule([], :forward("ada@in"))], lists_of(blocked: ["out", "yan@out"]))
  entries: List<(Address, Entry)> = [("desk@in", desk), ("ada@in", mailbox())]
  expect suggested(entries, [:address("desk@in"), :sender("xi@out")])
    == [:unblock("desk@in", :domain("out")), :make_safe("desk@in", "xi@out")]
  expect suggested(entries, [:address("desk@in"), :sender("yan@out")])
    == [:unblock("desk@in", :address("yan@out"))]
}
