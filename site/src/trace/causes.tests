import ../mail/company { Entry }
import ../mail/delivery { deliver }
import ../mail/filter { FilterRule }
import ../mail/office { away, filter_rule, group, lists_of, mail, mailbox, office, rule, rule_id }
import ../mail/rules { Rule }
import ./senders { Senders }

// Why Ada didn't get a message with an attachment that was sent to the first of these addresses.
fn cause(entries: [(Address, Entry)], filter: List<FilterRule> = []) -> Cause {
  company = office(entries, filter)
  sent = mail(entries[0].0, attachments: :small)
  facts = Facts.of(
    sent.address,
    Senders.only(sent.sender),
    [sent.attachments],
    :whole(sent.subject),
  ) else panic("it fits")
  cause_of(company, "ada@in", facts, deliver(company, sent))
}

test "the last rule to move a message is responsible, and not a later forward" {
  rules = [rule([], :move("First")), rule([], :move("Second")), rule([], :forward("bo@in"))]
  expect cause([("ada@in", mailbox(rules))]) == :filed(rule_id("ada@in", 1))
}

test "nothing is blamed for a message that's in the Inbox" {
  expect cause([("ada@in", mailbox())]) == :in_inbox
  expect cause([("ada@in", mailbox([rule([], :move("Away")), rule([], :move("Inbox"))]))])
    == :in_inbox
  expect cause([("ada@in", away("bo@in", keeps_copy: true))]) == :in_inbox
}

test "a message can be sent away by forwarding or by a rule" {
  redirect = rule([], :redirect("bo@in"))
  expect cause([("ada@in", mailbox([redirect]))]) == :redirected(rule_id("ada@in", 0))
  expect cause([("ada@in", away("bo@in", rules: [redirect]))]) == :forwarded("ada@in")
}

test "only a closed group that leads to the caller is blamed" {
  expect cause([
    ("all@in", group(["other@in", "team@in"])),
    ("other@in", group(["bo@in"], accepts_outsiders: false)),
    ("team@in", group(["ada@in"], accepts_outsiders: false)),
    ("ada@in", mailbox()),
  ]) == :refused("team@in")
}

test "a group may simply not have the caller in it" {
  expect cause([("team@in", group(["bo@in"])), ("ada@in", mailbox())]) == :left_out("team@in")
}

test "a rule that would pass the message on may be unmatched, off, or skipped by a stop or forwarding" {
  ada = ("ada@in", mailbox())
  (pass_on, stop) =
    (rule([], :forward("ada@in")), rule([:has_attachments], :move("Files"), stops: true))
  off = Rule { ..pass_on, is_on: false }
  picky = rule([:has_large_attachments], :forward("ada@in"))

  expect cause([("desk@in", mailbox([rule([], :move("All")), stop, pass_on])), ada])
    == :skipped(rule_id("desk@in", 2), :stop_rule(1))
  expect cause([("desk@in", mailbox([picky, stop])), ada]) == :missed(rule_id("desk@in", 0))
  expect cause([("desk@in", mailbox([stop, off])), ada]) == :missed(rule_id("desk@in", 1))
  expect cause([("desk@in", mailbox([off, stop, pass_on])), ada])
    == :skipped(rule_id("desk@in", 2), :stop_rule(1))
  expect cause([("desk@in", away("bo@in", rules: [pass_on])), ada])
    == :skipped(rule_id("desk@in", 0), :forwarding)
}

test "a closed group isn't blamed if its members got the message anyway" {
  entries: List<(Address, Entry)> = [
    ("front@in", away("all@in")),
    ("all@in", group(["team@in", "desk@in"])),
    ("team@in", group(["desk@in"], accepts_outsiders: false)),
    ("desk@in", mailbox([rule([:has_large_attachments], :forward("ada@in"))])),
    ("ada@in", mailbox()),
  ]
  expect cause(entries) == :missed(rule_id("desk@in", 0))
  expect cause(entries[1..]) == :left_out("all@in")
}

test "a rule isn't blamed if it would only have sent the message round to where it has been" {
  (round, pass_on) = (
    rule([:from("yan@out")], :forward("bo@in")),
    rule([:has_large_attachments], :forward("ada@in")),
  )
  expect cause([
    ("desk@in", mailbox([round, pass_on])),
    ("bo@in", away("desk@in")),
    ("ada@in", mailbox()),
  ]) == :missed(rule_id("desk@in", 1))
}

test "a closed group is blamed before a colleague's rule for other mail" {
  expect cause([
    ("all@in", group(["desk@in", "team@in"])),
    ("desk@in", mailbox([rule([:from("yan@out")], :forward("ada@in"))])),
    ("team@in", group(["ada@in"], accepts_outsiders: false)),
    ("ada@in", mailbox()),
  ]) == :refused("team@in")
}

test "a group's mail is put down to a member's rule only if that could match it" {
  team = ("team@in", group(["bo@in"]))
  ada = ("ada@in", mailbox())
  (other, matching) =
    (rule([:from("yan@out")], :forward("ada@in")), rule([:has_attachments], :forward("ada@in")))
  stop = rule([], :move("All"), stops: true)

  for bo in [
    mailbox([other]),
    mailbox([stop, other]),
    mailbox([Rule { ..other, is_on: false }]),
    mailbox([rule([], :forward("team@in")), other]),
    away("bo@home", rules: [other]),
  ] {
    expect cause([team, ("bo@in", bo), ada]) == :left_out("team@in")
  }

  expect cause([team, ("bo@in", mailbox([other, stop, matching])), ada])
    == :skipped(rule_id("bo@in", 2), :stop_rule(1))
  expect cause([team, ("bo@in", mailbox([other, Rule { ..matching, is_on: false }])), ada])
    == :missed(rule_id("bo@in", 1))
  expect cause([team, ("bo@in", away("bo@home", rules: [matching])), ada])
    == :skipped(rule_id("bo@in", 0), :forwarding)
}

test "a group's mail that a rule sent toward the caller is put down to the rule that missed it" {
  team = ("team@in", group(["bo@in"]))
  ada = ("ada@in", mailbox())
  desk = ("desk@in", mailbox([rule([:from("yan@out")], :forward("ada@in"))]))
  expect cause([team, ("bo@in", mailbox([rule([], :forward("desk@in"))])), desk, ada])
    == :missed(rule_id("desk@in", 0))
  expect cause([team, ("bo@in", away("desk@in")), desk, ada]) == :left_out("team@in")
}

test "the caller's junk is put down to a blocked entry, or else the mark, or else an inbox rule" {
  filter: List<FilterRule> = [filter_rule([:from("yan@out")], :quarantine), filter_rule([], :mark)]
  to_junk = rule([], :move("Junk"))
  expect cause([("ada@in", mailbox([to_junk], lists_of(blocked: ["out", "xi@out"])))], filter)
    == :junked("ada@in", :blocked(:address("xi@out")))
  expect cause([("ada@in", mailbox([to_junk]))], filter) == :junked("ada@in", :marked(1))
  expect cause([("ada@in", mailbox([to_junk], lists_of(safe: ["out"])))], filter)
    == :filed(rule_id("ada@in", 0))
}

test "junk in another mailbox is blamed just where a stop rule would be" {
  team = ("team@in", group(["desk@in"]))
  ada = ("ada@in", mailbox())
  pass_on = rule([], :forward("ada@in"))
  (off, picky) = (Rule { ..pass_on, is_on: false }, rule([:from("yan@out")], :forward("ada@in")))
  blocked = lists_of(blocked: ["out"])

  expect cause([team, ("desk@in", mailbox([picky, pass_on], blocked)), ada])
    == :skipped(rule_id("desk@in", 1), :junk(:blocked(:domain("out"))))
  expect cause([("desk@in", mailbox([pass_on])), ada], [filter_rule([], :mark)])
    == :skipped(rule_id("desk@in", 0), :junk(:marked(0)))
  expect cause([("desk@in", mailbox([off], blocked)), ada]) == :missed(rule_id("desk@in", 0))
  expect cause([("desk@in", mailbox([picky], blocked)), ada]) == :missed(rule_id("desk@in", 0))
  expect cause([team, ("desk@in", mailbox([picky], blocked)), ada]) == :left_out("team@in")
}
