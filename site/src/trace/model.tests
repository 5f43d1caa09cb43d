// Plays whole interviews in generated companies, and holds all that they say to the slow model.
import random
import ../loops/search { loops_in, possible_loops }
import ../mail/company { Company, Forwarding, Mailbox }
import ../mail/delivery { Ending, deliver, endings }
import ../mail/message { Address, Attachments, Detail, Message, Test }
import ../mail/office { mail, rule }
import ../mail/random_office { addresses, pick, random_company, random_mail, senders, subjects }
import ../words/caveats { caveats }
import ./explanations { Explanation, Outcome }
import ./fixes { Fix }
import ./interview { Answer, Interview }
import ./preview { Preview, previews }
import ./questions { Question }
import ./slow_model { Trail, as_loops, could_get, is_stranger, last_address, model }
import ./stage { stage_of }
import ./survey { Survey, survey }
import ../words/remedies { fix_title }
import ../words/reports { report_on }
import ./causes { Cause, cause_of }

// Most random companies are dull, so each generated seed tries a batch of them.
const batch = 25

test "an honest interview lists just the possible folders, and ends on the true cause" (
  seed: u32,
  forgotten: List<Detail>,
) {
  var rng = random.new(seed)
  for _ in 0..batch { check_honest_interview(edit rng, forgotten) }
}

test "the filter and the lists never touch mail from inside" (seed: u32) {
  var rng = random.new(seed)
  for _ in 0..batch {
    company = random_company(edit rng)
    message = Message { ..random_mail(edit rng, addresses), sender: "bo@in" }
    var bare = Company { ..company, filter: [] }
    for address in bare.mailboxes() { bare.known_mailbox(address).lists.clear() }
    expect deliver(company, message) == deliver(bare, message)
  }
}

test "a caller who knows every answer gets one cause" (seed: u32) {
  var rng = random.new(seed)
  for _ in 0..batch { check_full_answers(edit rng) }
}

test "forwarding that keeps no copy is blamed just when a stop rule in its place would be" (
  seed: u32,
  forgotten: List<Detail>,
) {
  var rng = random.new(seed)
  for _ in 0..batch { check_like_a_stop(edit rng, forgotten) }
}

test "a conclusion that supposes the wrong address says that it's supposing" (seed: u32) {
  var rng = random.new(seed)
  for _ in 0..batch { check_unknown_address(edit rng) }
}

test "a message has the endings and the loops that its copies have" (seed: u32) {
  var rng = random.new(seed)
  for _ in 0..batch { check_delivery(edit rng) }
}

test "the settings warn of the loops that mail would go round if every condition were met" (
  seed: u32,
) {
  var rng = random.new(seed)
  for _ in 0..batch { check_warnings(random_company(edit rng)) }
}

fn ways_to_ada(company: Company) -> List<Address> {
  addresses.filter(address => could_get(company, address, "ada@in"))
}

fn honest_answer(truth: Message, detail: Detail) -> Answer {
  match detail {
    :address => :address(truth.address)
    :sender => :sender(truth.sender)
    :subject => :subject(truth.subject.line)
    :attachments => :attachments(truth.attachments)
  }
}

// A message, and what the model says becomes of it.
data Candidate { message: Message, trail: Trail }

// Any unbroken piece of the subject, in either case. It may begin or end inside a word.
fn some_words(edit rng: random.Rng, line: Str) -> Text {
  piece = line[pick(edit rng, [0, rng.below(line.size)])..]
  words = piece[..pick(edit rng, [piece.size, 1 + rng.below(piece.size)])].trim()
  if words.is_empty() { line } else if rng.below(2) == 0 { words.upper_ascii() } else { words }
}

// Besides a few words, the subject may have anything else in it.
fn possible_subjects(call: Interview) -> List<Text> {
  match call.subject {
    some(:whole(known)) => [known.line]
    some(:words(words)) => subjects.map(
      line => if line.lower_ascii().contains(words.lower_ascii()) {
        line
      } else {
        "{line}: {words}"
      }
    )
    none => subjects
  }
}

// Every message that would have got the same answers and looks, as far as the model can tell.
fn candidates_for(call: Interview) -> List<Candidate> {
  var candidates = List<Candidate>()
  for address in addresses {
    if call.address is some(known) and known != address { continue }
    if call.address is none and not could_get(call.company, address, "ada@in") { continue }
    for sender in senders {
      if call.sender is some(:known(known)) and known != sender { continue }
      if call.sender is some(:stranger) and not is_stranger(call.company, sender) { continue }
      for subject in possible_subjects(call) {
        for attachments in Attachments.all {
          if call.attachments is some(known) and known != attachments { continue }
          message = mail(address, sender, subject, attachments)
          trail = model(call.company, message)
          if call.looks.all(look => trail.places().has(look.place) == look.is_there) {
            candidates.push(Candidate { message, trail })
          }
        }
      }
    }
  }

  candidates
}

fn check_honest_interview(edit rng: random.Rng, forgotten: [Detail]) {
  company = random_company(edit rng)
  ways = ways_to_ada(company)
  truth = random_mail(edit rng, if rng.below(8) == 0 { addresses } else { ways })
  samples = List.filled_by(8, _ => random_mail(edit rng, addresses))

  // Until it's told otherwise, the page supposes that the address leads to the caller.
  var call = Interview { company, caller: "ada@in" }
  if not ways.has(truth.address) { call.answer(:address(truth.address)) }
  loop {
    found = survey(call) else panic("too many")
    candidates = candidates_for(call)
    check_survey(call, found, candidates)

    match stage_of(call, found) {
      :ask(question) => {
        expect not call.asked.has(question.detail)
        check_reason(company, question)
        call.answer(
          if forgotten.has(question.detail) {
            :unknown(question.detail)
          } else if question.detail == :sender
              and is_stranger(company, truth.sender)
              and rng.below(2) == 0 {
            :stranger
          } else if question.detail == :subject and rng.below(2) == 0 {
            :words(some_words(edit rng, truth.subject.line))
          } else {
            honest_answer(truth, question.detail)
          }
        )
      }
      :look(places) => {
        expect Set.of(places) == Set.of(found.places.filter(place => not call.has_looked_in(place)))
        place = pick(edit rng, places)
        call.look(place, model(company, truth).places().has(place))
      }
      :conclude(explanations) => {
        expect candidates.any(candidate => candidate.message == truth)
        expect candidates.all(
          candidate => explanations.count(explanation => is_about(explanation, candidate)) == 1
        )
        for explanation in explanations {
          its_candidates = candidates.filter(candidate => is_about(explanation, candidate))
          check_explanation(call, found, explanation, its_candidates)
          all = previews(call, explanation, samples)
          expect Set.of(all.map(tried => fix_title(company, tried.fix))).size == all.size
          ranks = all.map(tried => (Int(tried.effect), tried.loops.size, tried.moves.size))
          if explanation.cause is :left_out(group) and company.group(group) is not none {
            expect all[0].fix == :add_member(group, "ada@in") and ranks[1..] == ranks[1..].sorted()
          } else {
            expect ranks == ranks.sorted()
          }

          if report_on(company, "ada@in", explanation.cause).story.contains("Nothing leads") {
            expect its_candidates.all(candidate => not ways.has(candidate.message.address))
          }

          for tried in all {
            expect tried.fix.fits(company)
            check_sender_was_given(call, tried.fix)
            fixed = tried.fix.applied_to(company)
            check_effect(
              tried,
              explanation,
              its_candidates.map(candidate => model(fixed, candidate.message)),
            )
            check_moves(tried, company, fixed, samples)
            check_sample_loops(tried, company, fixed, samples)
          }
        }

        return
      }
      :dead_end => panic("the truth was ruled out")
    }
  }
}

// A question is never put down to a mailbox that's as it was on its first day.
fn check_reason(company: Company, question: Question) {
  owner = match question.reason {
    :rule(id) => id.mailbox
    :entry(address, _) | :closed_group(address) | :detour(address) => address
    :filter_rule(_) | :nowhere_else | :too_many_cases => return
  }

  mailbox = company.mailbox(owner) else return
  expect mailbox != Mailbox { name: mailbox.name, role: mailbox.role }
}

fn is_about(explanation: Explanation, candidate: Candidate) -> Bool {
  explanation.cases.any(case => case.facts.fits(candidate.message))
}

// Quarantine has no address, and is never left out.
fn is_followed(found: Survey, address: Address?) -> Bool {
  address.map(it => found.followed.has(it)) else true
}

fn check_survey(call: Interview, found: Survey, candidates: [Candidate]) {
  ways = ways_to_ada(call.company)
  expect found.ways.sorted() == ways.sorted()

  possible = candidates
    .flat_map(candidate => candidate.trail.places())
    .filter(place => is_followed(found, place.mailbox))
  expect Set.of(found.places) == Set.of(possible)

  // The only copies that may be ignored are those that a group gives to colleagues.
  on_the_way = ways.filter(way => call.company.mailbox(way) is not none)
  for path in Set.of(candidates.flat_map(candidate => candidate.trail.paths)) {
    if not ways.has(path[0]) or path.any(address => on_the_way.has(address)) {
      expect path.all(address => found.followed.has(address))
    }
  }
}

fn check_explanation(
  call: Interview,
  found: Survey,
  explanation: Explanation,
  candidates: [Candidate],
) {
  expect not candidates.is_empty()
  for candidate in candidates {
    expect candidate.trail.causes(call.company, "ada@in").has(explanation.cause)
  }

  check_blame(call.company, explanation.cause, candidates)
  for case in explanation.cases {
    alike = candidates.filter(candidate => case.facts.fits(candidate.message))
    if alike.all(candidate => candidate.trail.is_not_in_group(call.company, "ada@in")) {
      expect explanation.cause == :left_out(case.facts.address)
    }
  }

  check_outcomes(
    explanation.endings(call.company),
    candidates.map(
      candidate => candidate.trail.endings.filter(it => is_followed(found, last_address(it)))
    ),
  )
  check_loops(
    explanation,
    candidates.map(candidate => candidate.trail.circles.filter(it => found.followed.has(it[0]))),
  )
}

// Circles that share an address are one loop, whichever candidates they come from. It's certain
// just if every candidate goes round some part of it, and then an address that some candidate
// leaves out is in doubt.
fn check_loops(explanation: Explanation, by_candidate: [List<List<Address>>]) {
  listed = explanation.loops()
  expect listed.map(it => it.members.sorted()).sorted()
    == as_loops(by_candidate.flat_map(it => it)).sorted()
  for whole in listed {
    expect whole.is_certain
      == by_candidate.all(circles => circles.any(it => whole.members.has(it[0])))
    expect whole.doubtful == whole.members.filter(
      member => whole.is_certain
        and by_candidate.any(circles => not circles.any(it => it.has(member)))
    )
  }
}

// No setting in the way is a better one to blame than the named one could be.
fn check_blame(company: Company, cause: Cause, candidates: [Candidate]) {
  blocks = candidates.flat_map(candidate => candidate.trail.in_the_way(company, "ada@in"))
  best = blocks.filter(block => block.cause == cause).min_by(block => Int(block.intent)) else return
  expect blocks.all(block => Int(block.intent) >= Int(best.intent))
  if cause is not :missed(_) { expect best.intent == :meant }
}

// Whatever happens to some candidate is listed once, and it's certain just if it happens to them
// all.
fn check_outcomes<T: Equal + Copy + Owned>(listed: [Outcome<T>], by_candidate: [List<T>]) {
  for happened in by_candidate {
    expect happened.all(what => listed.count(outcome => outcome.what == what) == 1)
  }

  for outcome in listed {
    times = by_candidate.count(happened => happened.has(outcome.what))
    expect times > 0 and outcome.is_certain == (times == by_candidate.size)
  }
}

fn check_sender_was_given(call: Interview, fix: Fix) {
  tests: List<Test> = match fix {
    :add_exception(_, test) | :add_filter_exception(_, test) => [test]
    :make_safe(_, sender) => [:from(sender)]
    :add_first_rule(_, rule) => rule.conditions.map(condition => condition.test)
    else => []
  }

  for test in tests.filter(it => it.detail() == :sender) {
    expect call.sender is some(:known(given)) and test == :from(given)
  }
}

// `trails` are those of the explanation's candidates, once the fix is made.
fn check_effect(tried: Preview, explanation: Explanation, trails: [Trail]) {
  // Quarantine counts among the caller's folders here.
  folders = trails.map(
    trail => trail.places().first_where(place => (place.mailbox else "ada@in") == "ada@in")?.folder
  )
  arrivals = folders.count(folder => folder == "Inbox")
  expect (tried.effect == :works) == (arrivals == trails.size)
  expect (tried.effect == :fails_to_work) == (arrivals == 0)
  expect tried.other_folders.sorted()
    == Set.of(folders.filter_map(it => it)).keys().filter(it => it != "Inbox").sorted()

  left = as_loops(trails.flat_map(trail => trail.circles))
  warned = tried.loops.map(members => members.sorted())
  expect warned.all(members => left.has(members))

  // A colleague's loop may be left out, unless the conclusion followed the message there.
  in_view = explanation.cases.flat_map(it => it.visits.map(visit => visit.address)) + ["ada@in"]
  expect left.all(members => warned.has(members) or not members.any(it => in_view.has(it)))
}

fn check_moves(tried: Preview, before: Company, after: Company, samples: [Message]) {
  var expected = List<(Int, Set<Ending>, Set<Ending>)>()
  for at, sample in samples {
    (was, now) = (model(before, sample).endings, model(after, sample).endings)
    (lost, gained) = (was.filter(it => not now.has(it)), now.filter(it => not was.has(it)))
    if lost.size + gained.size > 0 { expected.push((at, Set.of(lost), Set.of(gained))) }
  }

  expect tried.moves.map(move => (Int(move.sample), Set.of(move.lost), Set.of(move.gained)))
    == expected
}

// A loop is new or larger unless one of the sample's old loops had all of its addresses.
fn check_sample_loops(tried: Preview, before: Company, after: Company, samples: [Message]) {
  var expected = List<(Int, List<Address>)>()
  for at, sample in samples {
    was = model(before, sample).loops()
    for members in model(after, sample).loops() {
      if was.all(other => members.any(it => not other.has(it))) { expected.push((at, members)) }
    }
  }

  expect tried.sample_loops.map(it => (Int(it.sample), it.members.sorted())).sorted()
    == expected.sorted()
}

fn check_full_answers(edit rng: random.Rng) {
  var call = Interview { company: random_company(edit rng), caller: "ada@in" }
  truth = random_mail(edit rng, ways_to_ada(call.company))
  loop {
    match stage_of(call, survey(call)) {
      :ask(question) => call.answer(honest_answer(truth, question.detail))
      :look(places) => call.look(places[0], model(call.company, truth).places().has(places[0]))
      :conclude(explanations) => {
        expect explanations.size == 1
        return
      }
      :dead_end => panic("the truth was ruled out")
    }
  }
}

// Bo forwards everything. In one company he keeps no copy, and in the other his first rule stops
// it. Nothing is junk, since junk would skip that rule too.
fn check_like_a_stop(edit rng: random.Rng, forgotten: [Detail]) {
  var stopping = Company { ..random_company(edit rng), filter: [] }
  to = pick(edit rng, addresses)
  edit bo = stopping.known_mailbox("bo@in")
  (bo.forwarding, bo.lists) = (Forwarding { to, keeps_copy: true }, Map())
  bo.rules.insert(0, rule([], :move("Held"), stops: true))
  var forwarding = copy stopping
  forwarding.known_mailbox("bo@in").forwarding = Forwarding { to, keeps_copy: false }

  truth = random_mail(edit rng, ["bo@in"])
  var call = Interview { company: stopping, caller: "ada@in" }
  for detail in Detail.all {
    if not forgotten.has(detail) { call.answer(honest_answer(truth, detail)) }
  }

  for case in (survey(call) else panic("too many")).cases {
    (facts, example) = (case.facts, case.facts.example())
    expect cause_of(forwarding, "ada@in", facts, deliver(forwarding, example))
      == match cause_of(stopping, "ada@in", facts, deliver(stopping, example)) {
        :skipped(id, :stop_rule(_)) if id.mailbox == "bo@in" => Cause.skipped(id, :forwarding)
        other => other
      }
  }
}

// The message never came near Ada, and she doesn't know where it was sent.
fn check_unknown_address(edit rng: random.Rng) {
  var call = Interview { company: random_company(edit rng), caller: "ada@in" }
  others = addresses.filter(address => not could_get(call.company, address, "ada@in"))
  if others.is_empty() { return }

  truth = random_mail(edit rng, others)
  loop {
    match stage_of(call, survey(call)) {
      :ask(Question { detail: :address, .. }) => call.answer(:unknown(:address))
      :ask(question) => call.answer(honest_answer(truth, question.detail))
      :look(places) => call.look(places[0], model(call.company, truth).places().has(places[0]))
      :conclude(explanations) => {
        expect explanations.all(it => caveats(call, it).any(text => text.contains("this assumes")))
        return
      }
      :dead_end => return
    }
  }
}

fn check_delivery(edit rng: random.Rng) {
  company = random_company(edit rng)
  message = random_mail(edit rng, addresses)
  (visits, trail) = (deliver(company, message), model(company, message))
  ends = endings(company, visits)
  expect Set.of(ends) == Set.of(trail.endings) and ends.size == Set.of(ends).size
  expect loops_in(visits).map(members => members.sorted()).sorted() == trail.loops().sorted()
}

fn check_warnings(company: Company) {
  var eager = copy company
  for _, edit entry in eager.entries {
    if edit entry is :mailbox(mailbox) {
      for edit rule in mailbox.rules {
        rule.conditions.clear()
        rule.stops = false
      }
    }
  }

  loops = addresses.flat_map(address => model(eager, mail(address, "bo@in")).loops())
  expect possible_loops(company).map(members => members.sorted()).sorted()
    == Set.of(loops).keys().sorted()
}
