// What's worth asking next.
import ../mail/company { Company }
import ../mail/delivery { has_visited }
import ../mail/junk { Judgment, Junk, Party }
import ../mail/message { Address, Detail, Message }
import ../mail/rules { Condition, RuleId }
import ./cases { Case, addresses_visited, filter_verdict, has_verdict }

pub type Reason =
  | rule(RuleId)
  | filter_rule(position: Size)
  // An entry among a mailbox's blocked or safe senders.
  | entry(mailbox: Address, party: Party)
  | closed_group(Address)
  // Only some of the possible addresses pass through this mailbox or closed group.
  | detour(Address)
  // The message is nowhere that the caller's own addresses lead.
  | nowhere_else
  | too_many_cases

pub data Question { detail: Detail, reason: Reason }

// The setting is on the message's path, and goes one way or the other because of this detail.
pub spec fn is_justified(company: Company, cases: [Case], question: Question) -> Bool {
  opaque

  match question.reason {
    :rule(id) => company.mailbox(id.mailbox) is some(mailbox)
      and id.position < mailbox.rules.size
      and (any case in cases { has_verdict(case, id, :ran) })
      and any case in cases {
        has_verdict(case, id, :missed) and any condition in mailbox.rules[id.position].conditions {
          condition.test.detail() == question.detail and not condition.is_met(case.facts.example())
        }
      }
    :filter_rule(position) => position < company.filter.size
      and (any case in cases { case.catcher == position })
      and any case in cases {
        filter_verdict(case, position) == :missed
          and slips_by_on(company, position, case.facts.example(), question.detail)
      }
    :entry(address, party) => question.detail == :sender
      and company.mailbox(address) is some(mailbox)
      and mailbox.lists.has(party)
      and is_entry_open(cases, address, party)
    :closed_group(group) => question.detail == :sender and is_refusal_open(cases, group)
    :detour(address) => question.detail == :address
      and can_hold_back(company, cases, address)
      and is_detour(cases, address)
    else => false
  }
}

// This detail is a reason why the filter rule doesn't catch the message.
spec fn slips_by_on(company: Company, position: Size, message: Message, detail: Detail) -> Bool {
  (detail == :sender and company.is_inside(message.sender))
    or any condition in company.filter[position].conditions {
      condition.test.detail() == detail and not condition.is_met(message)
    }
}

// No setting on the path depends on a detail that hasn't been asked about.
pub spec fn has_asked_enough(company: Company, cases: [Case], asked: [Detail]) -> Bool {
  every question: Question {
    if is_justified(company, cases, question) { asked.has(question.detail) }
  }
}

// The address whose setting the question is about.
spec fn Question.owner(self) -> Address? {
  match @reason {
    :rule(id) => id.mailbox
    :entry(address, _) | :closed_group(address) | :detour(address) => address
    else => none
  }
}

// Whatever the reason, nobody is asked anything on account of a mailbox with no forwarding, rules
// or list entries. A group's reasons are about its refusals, which no mailbox makes.
pub proof fn a_bare_mailbox_is_no_reason(company: Company, cases: [Case], question: Question) {
  require is_justified(company, cases, question) and question.reason is not :closed_group(_)
  claim if question.owner() is some(owner) and company.mailbox(owner) is some(mailbox) {
    mailbox.forwarding is not none or not mailbox.rules.is_empty() or not mailbox.lists.is_empty()
  }
}

// The address comes first, since it says where the path begins. The rest are asked in the order
// that the message meets them, so that one answer can make the later questions needless.
pub fn next_question(company: Company, cases: [Case], asked: [Detail]) -> Question? {
  claim if result is some(question) {
    not asked.has(question.detail) and is_justified(company, cases, question)
  }

  claim if result is none { has_asked_enough(company, cases, asked) }

  open = open_questions(company, cases).filter(question => not asked.has(question.detail))
  open.first_where(question => question.detail == :address) else try open.first()
}

// Every reason to ask something, in the order of the path.
pub fn open_questions(company: Company, cases: [Case]) -> List<Question> {
  claim every question: Question {
    result.has(question) == is_justified(company, cases, question)
  }

  var questions = about_filter(company, cases)
  visited = addresses_visited(cases)
  for at, address in visited {
    invariant every question: Question {
      questions.has(question)
        == (is_justified(company, cases, question)
          and (question.reason is :filter_rule(_)
            or any done in 0..at { question.owner() == visited[done] }))
    }

    questions.append(about_arrival(company, cases, address))
    questions.append(about_lists(company, cases, address))
    questions.append(about_rules(company, cases, address))
  }

  prove every question: Question {
    if is_justified(company, cases, question) and question.reason is not :filter_rule(_) {
      question.owner() is some(owner) and any case in cases { has_visited(case.visits, owner) }
    }
  }

  questions
}

fn about_filter(company: Company, cases: [Case]) -> List<Question> {
  claim every question: Question {
    result.has(question)
      == (is_justified(company, cases, question) and question.reason is :filter_rule(_))
  }

  var questions = List<Question>()
  for position, _ in company.filter {
    invariant every question: Question {
      questions.has(question)
        == (is_justified(company, cases, question)
          and question.reason is :filter_rule(done)
          and done < position)
    }

    if not cases.any(case => case.catcher == position) { continue }
    details = details_missed_on(company, cases, position)
    questions.append(details.map(detail => Question { detail, reason: :filter_rule(position) }))
  }

  questions
}

// The sender comes first if the message may be from inside, since that would settle the whole
// filter.
fn details_missed_on(company: Company, cases: [Case], position: Size) -> List<Detail> {
  require position < company.filter.size
  claim every detail: Detail {
    result.has(detail) == any case in cases {
      filter_verdict(case, position) == :missed
        and slips_by_on(company, position, case.facts.example(), detail)
    }
  }

  is_outside = Condition { test: :from_domain(company.domain), is_exception: true }
  var conditions = copy company.filter[position].conditions
  conditions.insert(0, is_outside)
  conditions
    .filter(
      condition => cases.any(
        case => filter_verdict(case, position) == :missed
          and not condition.is_met(case.facts.example())
      )
    )
    .map(condition => condition.test.detail())
}

fn about_lists(company: Company, cases: [Case], address: Address) -> List<Question> {
  claim every question: Question {
    result.has(question)
      == (is_justified(company, cases, question)
        and question.reason is :entry(mailbox, _)
        and mailbox == address)
  }

  mailbox = company.mailbox(address) else return []
  mailbox.lists.keys()
    .filter(party => is_entry_open(cases, address, party))
    .map(party => Question { detail: :sender, reason: :entry(address, party) })
}

// The entry decides the matter in one case, and in another the mailbox comes to the opposite
// view, or takes the message for junk for some other reason.
fn is_entry_open(cases: [Case], address: Address, party: Party) -> Bool {
  (is_judged(cases, address, it => it.junk == Junk.blocked(party))
      and is_judged(cases, address, it => it.junk != Junk.blocked(party)))
    or (is_judged(cases, address, it => it.spared_by == party)
      and is_judged(cases, address, it => it.junk is not none))
}

// In some case, the message gets to this mailbox and is judged this way.
fn is_judged(cases: [Case], address: Address, is_so: fn(Judgment) -> Bool) -> Bool {
  cases.any(case => case.visits.any(visit => visit.address == address and is_so(visit.judgment)))
}

// Whether the message comes by this address at all, and whether it's let in.
fn about_arrival(company: Company, cases: [Case], address: Address) -> List<Question> {
  claim every question: Question {
    result.has(question)
      == (is_justified(company, cases, question)
        and question.owner() == address
        and question.reason is :detour(_) | :closed_group(_))
  }

  var questions = List<Question>()
  if can_hold_back(company, cases, address) and is_detour(cases, address) {
    questions.push(Question { detail: :address, reason: :detour(address) })
  }

  if is_refusal_open(cases, address) {
    questions.push(Question { detail: :sender, reason: :closed_group(address) })
  }

  questions
}

fn about_rules(company: Company, cases: [Case], address: Address) -> List<Question> {
  claim every question in result {
    is_justified(company, cases, question) and question.owner() == address
  }

  claim every question: Question {
    if is_justified(company, cases, question)
        and question.reason is :rule(id)
        and id.mailbox == address {
      result.has(question)
    }
  }

  mailbox = company.mailbox(address) else return []
  var questions = List<Question>()
  for position, rule in mailbox.rules {
    invariant every question: Question {
      if is_justified(company, cases, question)
          and question.reason is :rule(done)
          and done.mailbox == address
          and done.position < position {
        questions.has(question)
      }
    }

    id = RuleId { mailbox: address, position }
    if not cases.any(case => has_verdict(case, id, :ran)) { continue }
    spec before = questions
    for at, condition in rule.conditions {
      invariant every question in questions {
        is_justified(company, cases, question) and question.owner() == address
      }

      invariant before.is_prefix_of(questions)
      invariant every done in 0..at {
        every case in cases {
          if has_verdict(case, id, :missed)
              and not rule.conditions[done].is_met(case.facts.example()) {
            questions.has(Question {
              detail: rule.conditions[done].test.detail(),
              reason: :rule(id),
            })
          }
        }
      }

      if cases.any(
        case => has_verdict(case, id, :missed) and not condition.is_met(case.facts.example())
      ) {
        questions.push(Question { detail: condition.test.detail(), reason: :rule(id) })
      }
    }
  }

  questions
}

fn is_refused(case: Case, group: Address, is_it: Bool) -> Bool {
  case.visits.any(visit => visit.address == group and visit.is_refused == is_it)
}

// The group refuses the message in one case, and accepts it in another.
fn is_refusal_open(cases: [Case], group: Address) -> Bool {
  cases.any(case => is_refused(case, group, true))
    and cases.any(case => is_refused(case, group, false))
}

// It makes no difference whether the message went by an open group, which passes everything on, or
// by a mailbox with no settings, which only keeps a copy.
fn can_hold_back(company: Company, cases: [Case], address: Address) -> Bool {
  if company.mailbox(address) is some(mailbox) { return mailbox.has_settings() }
  cases.any(case => is_refused(case, address, true))
}

// Mail to one of the possible addresses can come by here, and mail to another never does.
fn is_detour(cases: [Case], address: Address) -> Bool {
  claim result
    == ((any case in cases { has_visited(case.visits, address) }) and any other in cases {
      every case in cases {
        if case.facts.address == other.facts.address { not has_visited(case.visits, address) }
      }
    })

  starts =
    Set.of(cases.filter(case => has_visited(case.visits, address)).map(case => case.facts.address))
  starts.size > 0 and cases.any(case => not starts.has(case.facts.address))
}
