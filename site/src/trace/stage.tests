import ../mail/office { filter_rule, group, mailbox, phrase_rules, rule, rule_id }
import ../mail/rules { Condition, Rule }
import ./ada { adas, call_from_ada, explanations_of, stage_in }
import ./causes { Cause }

fn filed_by(position: Size) -> Cause { :filed(rule_id("ada@in", position)) }

test "two rules that share a folder both stay open until the detail is known" {
  var call = call_from_ada([
    (
      "ada@in",
      mailbox([rule([:from("xi@out")], :move("Old")), rule([:from("yan@out")], :move("Old"))]),
    ),
  ])
  call.answer(:unknown(:sender))
  expect stage_in(call) == :look([adas("Old"), adas("Inbox")])
  call.look(adas("Old"), true)
  expect explanations_of(call).map(explanation => explanation.cause) == [filed_by(0), filed_by(1)]
  call.forget(:sender)
  expect stage_in(call) is :ask(Question { detail: :sender, .. })
  call.answer(:sender("yan@out"))
  expect explanations_of(call).map(explanation => explanation.cause) == [filed_by(1)]
}

test "a colleague's copy doesn't end the search" {
  var call = call_from_ada([
    ("ada@in", mailbox([rule([], :forward("abe@in")), rule([], :move("Old"))])),
    ("abe@in", mailbox()),
  ])
  abes = Place { mailbox: "abe@in", folder: "Inbox" }
  expect stage_in(call) == :look([adas("Old"), abes])
  call.look(abes, true)
  expect stage_in(call) == :look([adas("Old")])
}

test "when it's nowhere, the address is asked for once" {
  var call =
    call_from_ada([("ada@in", mailbox()), ("bo@in", mailbox()), ("team@in", group(["bo@in"]))])
  call.look(adas("Inbox"), false)
  expect stage_in(call) == :ask(Question { detail: :address, reason: :nowhere_else })
  call.answer(:unknown(:address))
  expect stage_in(call) == :dead_end
  call.answer(:address("team@in"))
  call.look(Place { mailbox: "bo@in", folder: "Inbox" }, true)
  expect explanations_of(call)[0].cause == :left_out("team@in")
}

test "the subject is asked for when there are too many cases without it" {
  set_time_limit(120s)
  var call = call_from_ada([("ada@in", mailbox(phrase_rules(12)))])
  expect stage_in(call) == :ask(Question { detail: :subject, reason: :too_many_cases })
  call.answer(:subject("<3> <7>"))
  expect stage_in(call) == :look([adas("F7")])
}

test "when it's nowhere and there's no other group, the address isn't asked for" {
  var call = call_from_ada([("ada@in", mailbox()), ("all@in", group(["ada@in"]))])
  call.look(adas("Inbox"), false)
  expect stage_in(call) == :dead_end
}

test "a rule that contradicts itself doesn't split the conclusion" {
  no_sale = Condition { test: :subject_has("sale"), is_exception: true }
  off = Rule { ..rule([], :forward("ada@in")), conditions: [no_sale], is_on: false }
  impossible = Rule {
    ..off,
    conditions: [no_sale, Condition { test: :subject_has("wholesale") }],
    is_on: true,
  }

  var call = call_from_ada([("ada@in", mailbox()), ("desk@in", mailbox([off, impossible]))])
  call.answer(:address("desk@in"))
  call.look(Place { mailbox: "desk@in", folder: "Inbox" }, true)
  expect explanations_of(call).map(it => it.cause) == [:missed(rule_id("desk@in", 0))]
}

test "a quarantined message is blamed on its filter rule, even if the caller isn't in the group" {
  var call = call_from_ada([("ada@in", mailbox()), ("team@in", group([]))])
  call.company.filter = [filter_rule([:has_attachments], :mark), filter_rule([], :quarantine)]
  call.answer(:stranger)
  call.answer(:attachments(:nothing))
  call.answer(:address("team@in"))
  expect stage_in(call) == :look([quarantine])
  call.look(quarantine, true)
  expect explanations_of(call).map(it => it.cause) == [:quarantined(1)]
}

test "a message in Quarantine that no way to the caller explains is sought in other groups" {
  var call = call_from_ada([("ada@in", mailbox()), ("team@in", group([]))])
  call.company.filter = [filter_rule([:sent_to("team@in")], :quarantine)]
  call.look(quarantine, true)
  expect stage_in(call) == :ask(Question { detail: :address, reason: :nowhere_else })
}
