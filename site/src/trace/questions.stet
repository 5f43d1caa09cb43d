// What's worth asking next.
import ../mail/company { Company }
import ../mail/delivery { has_visited }
import ../mail/junk { Judgment, Junk, Party }
import ../mail/message { Address, Detail, Message }
import ../mail/rules { Condition, Verdict }
import ./causes { RuleId }
import ./scenarios { Scenario }

pub type Reason =
  | rule(RuleId)
  | filter_rule(position: Size)
  // An entry among a mailbox's blocked or safe senders.
  | entry(mailbox: Address, party: Party)
  | closed_group(Address)
  // Only some of the possible addresses pass through this mailbox or closed group.
  | detour(Address)
  // The message is nowhere that the caller's own addresses lead.
  | nowhere_else
  | too_many_scenarios

pub data Question { detail: Detail, reason: Reason }

// The setting is on the message's path, and goes one way or the other because of this detail.
pub spec fn is_justified(company: Company, scenarios: [Scenario], question: Question) -> Bool {
  opaque

  match question.reason {
    :rule(id) => company.mailbox(id.mailbox) is some(mailbox)
      and id.position < mailbox.rules.size
      and (any scenario in scenarios { has_verdict(scenario, id, :ran) })
      and any scenario in scenarios {
        has_verdict(scenario, id, :missed)
          and any condition in mailbox.rules[id.position].conditions {
            condition.test.detail() == question.detail
              and not condition.is_met(scenario.facts.example())
          }
      }
    :filter_rule(position) => position < company.filter.size
      and (any scenario in scenarios { scenario.catcher == position })
      and any scenario in scenarios {
        filter_verdict(scenario, position) == :missed
          and slips_by_on(company, position, scenario.facts.example(), question.detail)
      }
    :entry(address, party) => question.detail == :sender
      and company.mailbox(address) is some(mailbox)
      and mailbox.lists.has(party)
      and is_entry_open(scenarios, address, party)
    :closed_group(group) => question.detail == :sender and is_refusal_open(scenarios, group)
    :detour(address) => question.detail == :address
      and can_hold_back(company, scenarios, address)
      and is_detour(scenarios, address)
    else => false
  }
}

// This detail is a reason why the filter rule doesn't catch the message.
spec fn slips_by_on(company: Company, position: Size, message: Message, detail: Detail) -> Bool {
  (detail == :sender and company.is_inside(message.sender))
    or any condition in company.filter[position].conditions {
      condition.test.detail() == detail and not condition.is_met(message)
    }
}

// No setting on the path depends on a detail that hasn't been asked about.
pub spec fn has_asked_enough(company: Company, scenarios: [Scenario], asked: [Detail]) -> Bool {
  every question: Question {
    if is_justified(company, scenarios, question) { asked.has(question.detail) }
  }
}

// The address whose setting the question is about.
spec fn Question.owner(self) -> Address? {
  match @reason {
    :rule(id) => id.mailbox
    :entry(address, _) | :closed_group(address) | :detour(address) => address
    else => none
  }
}

// Whatever the reason, nobody is asked anything on account of a mailbox with no forwarding, rules
// or list entries. A group's reasons are about its refusals, which no mailbox makes.
pub proof fn a_bare_mailbox_is_no_reason(
  company: Company,
  scenarios: [Scenario],
  question: Question,
) {
  require is_justified(company, scenarios, question) and question.reason is not :closed_group(_)
  claim if question.owner() is some(owner) and company.mailbox(owner) is some(mailbox) {
    mailbox.forwarding is not none or not mailbox.rules.is_empty() or not mailbox.lists.is_empty()
  }
}

// The address comes first, since it says where the path begins. The rest are asked in the order
// that the message meets them, so that one answer can make the later questions needless.
pub fn next_question(company: Company, scenarios: [Scenario], asked: [Detail]) -> Question? {
  claim if result is some(question) {
    not asked.has(question.detail) and is_justified(company, scenarios, question)
  }

  claim if result is none { has_asked_enough(company, scenarios, asked) }

  open = open_questions(company, scenarios).filter(question => not asked.has(question.detail))
  open.first_where(question => question.detail == :address) else try open.first()
}

// Every reason to ask something, in the order of the path.
pub fn open_questions(company: Company, scenarios: [Scenario]) -> List<Question> {
  claim every question: Question {
    result.has(question) == is_justified(company, scenarios, question)
  }

  var questions = about_filter(company, scenarios)
  visited = addresses_visited(scenarios)
  for at, address in visited {
    invariant every question: Question {
      questions.has(question)
        == (is_justified(company, scenarios, question)
          and (question.reason is :filter_rule(_)
            or any done in 0..at { question.owner() == visited[done] }))
    }

    questions.append(about_arrival(company, scenarios, address))
    questions.append(about_lists(company, scenarios, address))
    questions.append(about_rules(company, scenarios, address))
  }

  prove every question: Question {
    if is_justified(company, scenarios, question) and question.reason is not :filter_rule(_) {
      question.owner() is some(owner)
        and any scenario in scenarios { has_visited(scenario.visits, owner) }
    }
  }

  questions
}

fn about_filter(company: Company, scenarios: [Scenario]) -> List<Question> {
  claim every question: Question {
    result.has(question)
      == (is_justified(company, scenarios, question) and question.reason is :filter_rule(_))
  }

  var questions = List<Question>()
  for position, _ in company.filter {
    invariant every question: Question {
      questions.has(question)
        == (is_justified(company, scenarios, question)
          and question.reason is :filter_rule(done)
          and done < position)
    }

    if not scenarios.any(scenario => scenario.catcher == position) { continue }
    details = details_missed_on(company, scenarios, position)
    questions.append(details.map(detail => Question { detail, reason: :filter_rule(position) }))
  }

  questions
}

// The sender comes first if the message may be from inside, since that would settle the whole
// filter.
fn details_missed_on(company: Company, scenarios: [Scenario], position: Size) -> List<Detail> {
  require position < company.filter.size
  claim every detail: Detail {
    result.has(detail) == any scenario in scenarios {
      filter_verdict(scenario, position) == :missed
        and slips_by_on(company, position, scenario.facts.example(), detail)
    }
  }

  is_outside = Condition { test: :from_domain(company.domain), is_exception: true }
  var conditions = copy company.filter[position].conditions
  conditions.insert(0, is_outside)
  conditions
    .filter(
      condition => scenarios.any(
        scenario => filter_verdict(scenario, position) == :missed
          and not condition.is_met(scenario.facts.example())
      )
    )
    .map(condition => condition.test.detail())
}

// Mail from inside misses every rule.
pub fn filter_verdict(scenario: Scenario, position: Size) -> Verdict {
  match scenario.catcher {
    some(catcher) if catcher == position => :ran
    some(catcher) if catcher < position => :hidden
    else => :missed
  }
}

fn about_lists(company: Company, scenarios: [Scenario], address: Address) -> List<Question> {
  claim every question: Question {
    result.has(question)
      == (is_justified(company, scenarios, question)
        and question.reason is :entry(mailbox, _)
        and mailbox == address)
  }

  mailbox = company.mailbox(address) else return []
  mailbox.lists.keys()
    .filter(party => is_entry_open(scenarios, address, party))
    .map(party => Question { detail: :sender, reason: :entry(address, party) })
}

// The entry decides the matter in one scenario, and in another the mailbox comes to the opposite
// view, or takes the message for junk for some other reason.
fn is_entry_open(scenarios: [Scenario], address: Address, party: Party) -> Bool {
  (is_judged(scenarios, address, it => it.junk == Junk.blocked(party))
      and is_judged(scenarios, address, it => it.junk != Junk.blocked(party)))
    or (is_judged(scenarios, address, it => it.spared_by == party)
      and is_judged(scenarios, address, it => it.junk is not none))
}

// In some scenario, the message gets to this mailbox and is judged this way.
fn is_judged(scenarios: [Scenario], address: Address, is_so: fn(Judgment) -> Bool) -> Bool {
  scenarios.any(
    scenario => scenario.visits.any(visit => visit.address == address and is_so(visit.judgment))
  )
}

// Whether the message comes by this address at all, and whether it's let in.
fn about_arrival(company: Company, scenarios: [Scenario], address: Address) -> List<Question> {
  claim every question: Question {
    result.has(question)
      == (is_justified(company, scenarios, question)
        and question.owner() == address
        and question.reason is :detour(_) | :closed_group(_))
  }

  var questions = List<Question>()
  if can_hold_back(company, scenarios, address) and is_detour(scenarios, address) {
    questions.push(Question { detail: :address, reason: :detour(address) })
  }

  if is_refusal_open(scenarios, address) {
    questions.push(Question { detail: :sender, reason: :closed_group(address) })
  }

  questions
}

fn about_rules(company: Company, scenarios: [Scenario], address: Address) -> List<Question> {
  claim every question in result {
    is_justified(company, scenarios, question) and question.owner() == address
  }

  claim every question: Question {
    if is_justified(company, scenarios, question)
        and question.reason is :rule(id)
        and id.mailbox == address {
      result.has(question)
    }
  }

  mailbox = company.mailbox(address) else return []
  var questions = List<Question>()
  for position, rule in mailbox.rules {
    invariant every question: Question {
      if is_justified(company, scenarios, question)
          and question.reason is :rule(done)
          and done.mailbox == address
          and done.position < position {
        questions.has(question)
      }
    }

    id = RuleId { mailbox: address, position }
    if not scenarios.any(scenario => has_verdict(scenario, id, :ran)) { continue }
    spec before = questions
    for at, condition in rule.conditions {
      invariant every question in questions {
        is_justified(company, scenarios, question) and question.owner() == address
      }

      invariant before.is_prefix_of(questions)
      invariant every done in 0..at {
        every scenario in scenarios {
          if has_verdict(scenario, id, :missed)
              and not rule.conditions[done].is_met(scenario.facts.example()) {
            questions.has(Question {
              detail: rule.conditions[done].test.detail(),
              reason: :rule(id),
            })
          }
        }
      }

      if scenarios.any(
        scenario => has_verdict(scenario, id, :missed)
          and not condition.is_met(scenario.facts.example())
      ) {
        questions.push(Question { detail: condition.test.detail(), reason: :rule(id) })
      }
    }
  }

  questions
}

pub fn has_verdict(scenario: Scenario, id: RuleId, verdict: Verdict) -> Bool {
  scenario.visits.any(
    visit => visit.address == id.mailbox and visit.verdicts.get(id.position) == verdict
  )
}

fn is_refused(scenario: Scenario, group: Address, is_it: Bool) -> Bool {
  scenario.visits.any(visit => visit.address == group and visit.is_refused == is_it)
}

// The group refuses the message in one scenario, and accepts it in another.
fn is_refusal_open(scenarios: [Scenario], group: Address) -> Bool {
  scenarios.any(scenario => is_refused(scenario, group, true))
    and scenarios.any(scenario => is_refused(scenario, group, false))
}

// It makes no difference whether the message went by an open group, which passes everything on, or
// by a mailbox with no settings, which only keeps a copy.
fn can_hold_back(company: Company, scenarios: [Scenario], address: Address) -> Bool {
  if company.mailbox(address) is some(mailbox) { return mailbox.has_settings() }
  scenarios.any(scenario => is_refused(scenario, address, true))
}

// Mail to one of the possible addresses can come by here, and mail to another never does.
fn is_detour(scenarios: [Scenario], address: Address) -> Bool {
  claim result
    == ((any scenario in scenarios { has_visited(scenario.visits, address) })
      and any other in scenarios {
        every scenario in scenarios {
          if scenario.facts.address == other.facts.address {
            not has_visited(scenario.visits, address)
          }
        }
      })

  starts = Set.of(
    scenarios
      .filter(scenario => has_visited(scenario.visits, address))
      .map(scenario => scenario.facts.address)
  )
  starts.size > 0 and scenarios.any(scenario => not starts.has(scenario.facts.address))
}

// Each goes by the latest that it comes in any scenario, which puts it after those that lead to it.
pub fn addresses_visited(scenarios: [Scenario]) -> List<Address> {
  claim every address: Address {
    result.has(address) == any scenario in scenarios { has_visited(scenario.visits, address) }
  }

  var latest = Map<Address, Int>()
  for done, scenario in scenarios {
    invariant every address: Address {
      latest.has(address)
        == any earlier in 0..done { has_visited(scenarios[earlier].visits, address) }
    }

    spec before = latest
    for at, visit in scenario.visits {
      invariant every address: Address {
        latest.has(address)
          == (before.has(address)
            or any earlier in 0..at { scenario.visits[earlier].address == address })
      }

      latest[visit.address] = max(at, latest.get(visit.address) else 0)
    }
  }

  latest.keys().sorted_by(address => latest[address])
}
