// Plays whole interviews in generated companies, beside a slow model that shares no code with them.
import random
import ../mail/company { Company }
import ../mail/delivery { Place, deliver, loops_in }
import ../mail/message { Address, Attachments, Detail, Message, Test }
import ../mail/office { mail }
import ../mail/random_office { addresses, pick, random_company, random_mail, subjects }
import ../mail/rules { Rule }
import ./causes { Cause, cause_of, ways_to }
import ./interview { Answer, Interview }
import ./preview { previews }
import ./stage { Finding, stage_of }
import ./survey { survey }

fn model_passes(message: Message, test: Test) -> Bool {
  match test {
    :from(sender) => message.sender == sender
    :from_domain(domain) => message.sender.ends_with("@{domain}")
    :sent_to(address) => message.address == address
    :subject_has(phrase) => message.subject.line.lower_ascii().contains(phrase)
    :has_attachments => message.attachments is :small | :large
    :has_large_attachments => message.attachments is :large
  }
}

// What every copy of a message did.
data Trail { places: List<Place> = [], circles: List<List<Address>> = [] }

// Follows each copy by itself, until it lands or comes back to somewhere that it has been.
fn model_send(
  company: Company,
  message: Message,
  to: Address,
  been: List<Address>,
  edit trail: Trail,
) {
  if been.find(to) is some(at) {
    trail.circles.push(been[at..])
    return
  }

  var onward = List<Address>(), folder: Text? = none
  if company.entries.get(to) is some(:group(group)) {
    if group.accepts_outsiders or message.sender.ends_with("@in") { onward = copy group.members }
  } else if company.entries.get(to) is some(:mailbox(mailbox)) {
    folder = "Inbox"
    if mailbox.forwarding is some(forwarding) {
      onward.push(forwarding.to)
      if not forwarding.keeps_copy { folder = none }
    }

    if folder is not none {
      model_rules(mailbox.rules, message, edit folder, edit onward)
    }
  }

  if folder is some(name) { trail.places.push(Place { mailbox: to, folder: name }) }
  for next in onward { model_send(company, message, next, been + [to], edit trail) }
}

fn model_rules(rules: [Rule], message: Message, edit folder: Text?, edit onward: List<Address>) {
  for rule in rules {
    if not rule.is_on
        or rule.conditions.any(it => model_passes(message, it.test) == it.is_exception) {
      continue
    }

    match rule.action {
      :move(name) => folder = name
      :forward(to) => onward.push(to)
      :redirect(to) => {
        onward.push(to)
        folder = none
      }
    }

    if rule.stops { return }
  }
}

fn model(company: Company, message: Message) -> Trail {
  var trail = Trail {}
  model_send(company, message, message.address, [], edit trail)
  trail
}

// Every message that would have got the same answers and looks, as far as the model can tell.
fn lookalikes(call: Interview, ways: [Address]) -> List<Trail> {
  var trails = List<Trail>()
  for address in ways {
    if call.address is some(known) and known != address { continue }
    for sender in ["xi@out", "yan@out", "zoe@far", "bo@in"] {
      if call.sender is some(known) and known != sender { continue }
      for subject in subjects {
        if call.subject is some(known) and known.line != subject { continue }
        for attachments in Attachments.all {
          if call.attachments is some(known) and known != attachments { continue }
          trail = model(call.company, mail(address, sender, subject, attachments))
          if call.looks.all(look => trail.places.has(look.place) == look.is_there) {
            trails.push(trail)
          }
        }
      }
    }
  }

  trails
}

fn honest_answer(truth: Message, detail: Detail) -> Answer {
  match detail {
    :address => :address(truth.address)
    :sender => :sender(truth.sender)
    :subject => :subject(truth.subject.line)
    :attachments => :attachments(truth.attachments)
  }
}

// Most random companies are dull, so each generated seed tries a batch of them.
const batch = 25

test "an honest interview lists just the possible folders, and ends on the true cause" (
  seed: u32,
  forgotten: List<Detail>,
) {
  var rng = random.new(seed)
  for _ in 0..batch { check_honest_interview(edit rng, forgotten) }
}

test "a caller who knows every answer gets one cause" (seed: u32) {
  var rng = random.new(seed)
  for _ in 0..batch { check_full_answers(edit rng) }
}

test "the reported loops have just the addresses that some copy goes round" (seed: u32) {
  var rng = random.new(seed)
  for _ in 0..batch { check_loops(edit rng) }
}

fn check_honest_interview(edit rng: random.Rng, forgotten: [Detail]) {
  company = random_company(edit rng)
  ways = ways_to(company, "ada@in")
  truth = random_mail(edit rng, ways)
  true_cause = cause_of(company, "ada@in", ways, deliver(company, truth))

  var call = Interview { company, caller: "ada@in" }
  loop {
    found = survey(call) else panic("too many")
    possible = lookalikes(call, ways)
      .flat_map(trail => trail.places)
      .filter(place => found.followed.has(place.mailbox))
    expect Set.of(found.places) == Set.of(possible)

    match stage_of(call, found) {
      :ask(question) => {
        expect not call.asked.has(question.detail)
        call.answer(
          if forgotten.has(question.detail) {
            :unknown(question.detail)
          } else {
            honest_answer(truth, question.detail)
          }
        )
      }
      :look(places) => {
        place = pick(edit rng, places)
        call.look(place, model(company, truth).places.has(place))
      }
      :conclude(findings) => {
        finding = findings.first_where(it => it.cause == true_cause)
          else panic("the true cause isn't listed")
        check_cause(company, truth, true_cause)
        check_previews(
          call,
          finding,
          truth,
          List.filled_by(4, _ => random_mail(edit rng, addresses)),
        )
        return
      }
      :dead_end => panic("the truth was ruled out")
    }
  }
}

// Holds the cause to what the model says became of Ada's copy.
fn check_cause(company: Company, truth: Message, cause: Cause) {
  folder = model(company, truth).places.first_where(place => place.mailbox == "ada@in")?.folder
  expect (cause == :in_inbox) == (folder == "Inbox")
  expect cause is not :left_out(_)
  if folder is some(name) and name != "Inbox" {
    :filed(id) = cause else panic("no rule is blamed")
    rule = company.known_mailbox(id.mailbox).rules[id.position]
    expect id.mailbox == "ada@in" and rule.action == :move(name) and rule.matches(truth)
  }
}

fn check_previews(call: Interview, finding: Finding, truth: Message, samples: [Message]) {
  for tried in previews(call, finding, samples) {
    fixed = tried.fix.applied_to(call.company)
    arrives = model(fixed, truth).places.has(Place { mailbox: "ada@in", folder: "Inbox" })
    expect tried.effect != if arrives { :fails_to_work } else { :works }

    for at, sample in samples {
      (was, now) = (model(call.company, sample).places, model(fixed, sample).places)
      if Set.of(was) != Set.of(now) { expect tried.moves.any(move => move.sample == at) }
    }
  }
}

fn check_full_answers(edit rng: random.Rng) {
  var call = Interview { company: random_company(edit rng), caller: "ada@in" }
  truth = random_mail(edit rng, ways_to(call.company, "ada@in"))
  loop {
    match stage_of(call, survey(call)) {
      :ask(question) => call.answer(honest_answer(truth, question.detail))
      :look(places) => call.look(places[0], model(call.company, truth).places.has(places[0]))
      :conclude(findings) => {
        expect findings.size == 1
        return
      }
      :dead_end => panic("the truth was ruled out")
    }
  }
}

fn check_loops(edit rng: random.Rng) {
  company = random_company(edit rng)
  message = random_mail(edit rng, addresses)
  circles = model(company, message).circles
  reported = loops_in(deliver(company, message))
  expect circles.all(circle => reported.any(members => circle.all(address => members.has(address))))
  expect reported.flat_map(members => members).sorted()
    == Set.of(circles.flat_map(circle => circle)).keys().sorted()
}
