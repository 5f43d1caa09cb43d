import ../mail/company { Entry }
import ../mail/office { away, group, landed, mail, mailbox, phrase_rules, rule }
import ./ada { call_from_ada, concluded }
import ./interview { Answer }

fn previewed(
  entries: [(Address, Entry)],
  answers: [Answer],
  samples: [Message] = [],
) -> List<Preview> {
  (call, explanation) = concluded(call_from_ada(entries, answers))
  previews(call, explanation, samples)
}

test "the fix that moves less comes first, and each lists what it moves" {
  samples =
    ["Hello", "Big sale", "Wholesale prices"].map(subject => mail("ada@in", subject: subject))
  [narrow, broad] = previewed(
    [("ada@in", mailbox([rule([:subject_has("sale")], :move("Offers"))]))],
    [:subject("Wholesale")],
    samples,
  ) else panic("there are two fixes")
  expect narrow.effect == :works and broad.effect == :works
  expect narrow.moves
    == [Move { sample: 2, lost: [landed("ada@in", "Offers")], gained: [landed("ada@in", "Inbox")] }]
  expect broad.moves.map(move => move.sample) == [1, 2]
}

test "a fix lists mail that it moves for someone else" {
  entries: List<(Address, Entry)> = [
    ("ada@in", mailbox([rule([], :redirect("bo@in"))])),
    ("bo@in", mailbox()),
  ]
  [off, ..] = previewed(entries, [], [mail("bo@in"), mail("ada@in")]) else panic("there's a fix")
  expect off.moves
    == [Move { sample: 1, lost: [landed("bo@in", "Inbox")], gained: [landed("ada@in", "Inbox")] }]
}

test "a fix that uncovers another rule only may work" {
  rules = [rule([], :move("All"), stops: true), rule([:has_attachments], :move("Files"))]
  [off] = previewed([("ada@in", mailbox(rules))], []) else panic("there's one fix")
  expect off.effect == :may_work and off.other_folders == ["Files"]
}

test "a fix that leaves the message with an earlier rule doesn't work" {
  [off] = previewed(
    [("ada@in", mailbox([rule([], :move("First")), rule([], :move("Second"))]))],
    [],
  ) else panic("there's one fix")
  expect off.effect == :fails_to_work and off.other_folders == ["First"]
}

test "keeping a copy doesn't end a loop, and says so" {
  all = previewed([("ada@in", away("team@in")), ("team@in", group(["ada@in"]))], [])
  expect all.map(it => it.fix) == [:stop_forwarding("ada@in"), :keep_copy("ada@in")]
  expect all[0].loops.is_empty() and all[1].loops == [["ada@in", "team@in"]]
}

test "forwarding instead of redirecting adds a copy, and takes none away" {
  entries: List<(Address, Entry)> = [
    ("ada@in", mailbox([rule([], :redirect("bo@in"))])),
    ("bo@in", mailbox()),
  ]
  [_, instead] = previewed(entries, [], [mail("ada@in")]) else panic("there are two fixes")
  expect instead.moves == [Move { sample: 0, lost: [], gained: [landed("ada@in", "Inbox")] }]
}

test "a loop that a fix only shortens is warned of, though it no longer leads to the caller" {
  entries: List<(Address, Entry)> = [
    ("bo@in", away("all@in", keeps_copy: true, rules: [rule([], :forward("team@in"))])),
    ("all@in", group(["ada@in", "bo@in"])),
    ("team@in", group(["bo@in"])),
    ("ada@in", mailbox()),
  ]
  tried =
    previewed(entries, [:unknown(:address)]).first_where(it => it.fix == :stop_forwarding("bo@in"))
  expect tried?.loops == [["bo@in", "team@in"]]
}

test "a fix that uncovers too many cases still lists what it moves, and the loops it may leave" {
  set_time_limit(120s)
  entries: List<(Address, Entry)> = [
    ("ada@in", away("team@in", rules: phrase_rules(12))),
    ("team@in", group(["ada@in"])),
    ("bo@in", away("cy@in")),
    ("cy@in", away("bo@in")),
  ]
  all = previewed(entries, [], [mail("ada@in")])
  expect all.map(it => it.fix) == [:stop_forwarding("ada@in"), :keep_copy("ada@in")]
  expect all.all(it => it.effect == :may_work and it.moves.size == 1)
  expect all[0].loops.is_empty() and all[1].loops == [["ada@in", "team@in"]]
}

test "joining the group is the first fix, even if it isn't enough and leaves a loop" {
  entries: List<(Address, Entry)> = [
    ("team@in", group(["bo@in"])),
    ("bo@in", away("team@in", keeps_copy: true)),
    ("ada@in", mailbox([rule([], :move("Old"))])),
  ]
  expect previewed(entries, [:address("team@in")]).map(it => it.fix)
    == [:add_member("team@in", "ada@in"), :stop_forwarding("bo@in")]
}
