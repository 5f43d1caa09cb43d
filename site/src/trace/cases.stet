// Every way that a partly known message could have gone.
import ../mail/company { Company, mentions }
import ../mail/delivery { deliver, has_visited, is_delivery, is_handled }
import ../mail/filter { catcher_of, is_quarantined }
import ../mail/handling { Visit }
import ../mail/message { Address, Message, Test }
import ../mail/rules { RuleId, Verdict }
import ./facts { Facts, Fork, adds_no_cases, divides }
import ./forks { filter_needs_only, first_fork, fork_in_filter, needs_only, treats_alike }

// Each phrase that the rules look for can double the cases, if the subject isn't known in
// full. The page asks for the subject when there are more than this, since working them out would
// freeze it.
pub const max_cases = 3000

// One way that things could have gone. It has only the visits at the addresses being followed, and
// none if the message was quarantined. `catcher` is the position of the filter rule that matched.
pub data Case { facts: Facts, catcher: Size?, visits: List<Visit> }

// The company has a filter, and the message could be from outside.
pub fn meets_filter(company: Company, case: Case) -> Bool {
  not company.filter.is_empty() and case.facts.senders.could_be_outside(company.domain)
}

// Mail from inside misses every rule.
pub fn filter_verdict(case: Case, position: Size) -> Verdict {
  match case.catcher {
    some(catcher) if catcher == position => :ran
    some(catcher) if catcher < position => :hidden
    else => :missed
  }
}

pub fn has_verdict(case: Case, id: RuleId, verdict: Verdict) -> Bool {
  case.visits.any(
    visit => visit.address == id.mailbox and visit.verdicts.get(id.position) == verdict
  )
}

// Each goes by the latest that it comes in any case, which puts it after those that lead to it.
pub fn addresses_visited(cases: [Case]) -> List<Address> {
  claim every address: Address {
    result.has(address) == any case in cases { has_visited(case.visits, address) }
  }

  var latest = Map<Address, Int>()
  for done, case in cases {
    invariant every address: Address {
      latest.has(address) == any earlier in 0..done { has_visited(cases[earlier].visits, address) }
    }

    spec before = latest
    for at, visit in case.visits {
      invariant every address: Address {
        latest.has(address)
          == (before.has(address)
            or any earlier in 0..at { case.visits[earlier].address == address })
      }

      latest[visit.address] = max(at, latest.get(visit.address) else 0)
    }
  }

  latest.keys().sorted_by(address => latest[address])
}

// Nothing that isn't followed can pass mail to an address that is, so it's safe to ignore.
pub spec fn is_sealed(company: Company, followed: [Address]) -> Bool {
  every address, entry in company.entries {
    every to in followed {
      if mentions(entry, to) { followed.has(address) }
    }
  }
}

// Any message that fits the case meets the filter as it says, and at the followed addresses
// makes exactly its visits.
pub spec fn is_faithful(company: Company, followed: [Address], case: Case) -> Bool {
  every message: Message {
    every real: List<Visit> {
      if case.facts.fits(message) and is_delivery(company, message, real) {
        catcher_of(company, message) == case.catcher and agree(followed, real, case.visits)
      }
    }
  }
}

// Both were quarantined or neither was, and the listed visits are the real ones that are followed.
pub spec fn agree(followed: [Address], real: [Visit], listed: [Visit]) -> Bool {
  listed.is_empty() == real.is_empty() and every visit: Visit {
    listed.has(visit) == (real.has(visit) and followed.has(visit.address))
  }
}

pub spec fn fits_any(all: [Facts], message: Message) -> Bool {
  any facts in all { facts.fits(message) }
}

pub spec fn is_covered(cases: [Case], message: Message) -> Bool {
  any case in cases { case.facts.fits(message) }
}

pub spec fn has_every_test(company: Company, followed: [Address], tests: [Test]) -> Bool {
  filter_needs_only(company, tests)
    and every address in followed { needs_only(company, address, tests) }
}

pub spec fn most_cases(all: [Facts], tests: [Test]) -> Int {
  claim result >= all.size

  all.sum(facts => facts.most_cases(tests))
}

// Takes both paths at each fork, until none is left. Gives none if there are too many cases,
// and the subject is among the reasons. Without it they only grow in step with the rules.
pub fn explore(
  company: Company,
  followed: [Address],
  starts: [Facts],
  limit: Size = max_cases,
) -> List<Case>? {
  proved require is_sealed(company, followed)
  proved require every start in starts { followed.has(start.address) }
  claim if result is some(cases) {
    (every message: Message { is_covered(cases, message) == fits_any(starts, message) })
      and every case in cases { is_faithful(company, followed, case) }
  }

  claim every tests: List<Test> {
    if result is none and has_every_test(company, followed, tests) {
      most_cases(starts, tests) > limit
    }
  }

  claim if result is none {
    any facts in starts { not facts.is_subject_whole }
  }

  var open = starts.reversed(), cases = List<Case>(), is_limited = false
  while open.pop() is some(facts) {
    // Every message that fits is still accounted for, in a case or in facts that are open.
    invariant every message: Message {
      (is_covered(cases, message) or fits_any(open, message)) == fits_any(starts, message)
    }

    invariant every tests: List<Test> {
      if has_every_test(company, followed, tests) {
        cases.size + most_cases(open, tests) <= most_cases(starts, tests)
      }
    }

    // A whole subject is never guessed at.
    invariant if every start in starts { start.is_subject_whole } {
      not is_limited and every other in open { other.is_subject_whole }
    }

    if facts.has_guessed_subject { is_limited = true }
    if is_limited and cases.size + open.size >= limit { return none }
    match try_out(company, followed, facts) {
      :forks(fork) => {
        open.push(fork.failing)
        open.push(fork.passing)
      }
      :settled(case) => cases.push(case)
    }
  }

  cases
}

type Trial = forks(Fork) | settled(Case)

// Sends the facts' example through the company, to see if it meets a setting that they don't
// settle.
fn try_out(company: Company, followed: [Address], facts: Facts) -> Trial {
  proved require is_sealed(company, followed) and followed.has(facts.address)
  claim match result {
    :forks(fork) => divides(facts, fork)
    :settled(case) => case.facts == facts and is_faithful(company, followed, case)
  }

  claim every tests: List<Test> {
    if result is :forks(fork) and has_every_test(company, followed, tests) {
      adds_no_cases(facts, fork, tests)
    }
  }

  if fork_in_filter(company, facts) is some(fork) { return :forks(fork) }

  all_visits = deliver(company, facts.example())
  visits = all_visits.filter(visit => followed.has(visit.address))
  if first_fork(company, facts, visits) is some(fork) { return :forks(fork) }

  prove every message: Message {
    every real: List<Visit> {
      if facts.fits(message) and is_delivery(company, message, real) {
        agree(followed, real, visits)
      }
    }
  } by {
    go_the_same_way(company, followed, facts.example(), all_visits, message, real)
  }

  :settled(Case { facts, catcher: catcher_of(company, facts.example()), visits })
}

// If a message is handled as the example is wherever that went, it can't go anywhere else.
proof fn go_the_same_way(
  company: Company,
  followed: [Address],
  example: Message,
  visits: [Visit],
  message: Message,
  real: [Visit],
) {
  require is_sealed(company, followed) and message.address == example.address
  require is_delivery(company, example, visits) and is_delivery(company, message, real)
  require is_quarantined(company, message) == is_quarantined(company, example)
  require every visit in visits {
    if followed.has(visit.address) { treats_alike(company, visit.address, message, example) }
  }

  claim every visit in real {
    if followed.has(visit.address) { visits.has(visit) }
  }

  claim every visit in visits {
    if followed.has(visit.address) { real.has(visit) }
  }

  prove every at in 0..real.size {
    if followed.has(real[at].address) { visits.has(real[at]) }
  } by {
    is_shared(company, followed, message, real, example, visits, at)
  }

  prove every at in 0..visits.size {
    if followed.has(visits[at].address) { real.has(visits[at]) }
  } by {
    is_shared(company, followed, example, visits, message, real, at)
  }
}

// A followed visit of one delivery is in the other too, since the visit that it came from is.
proof fn is_shared(
  company: Company,
  followed: [Address],
  one: Message,
  visits: [Visit],
  other: Message,
  others: [Visit],
  at: Int,
) {
  require is_sealed(company, followed) and one.address == other.address
  require is_delivery(company, one, visits) and is_delivery(company, other, others)
  require 0 <= at < visits.size and followed.has(visits[at].address) and not others.is_empty()
  require every visit in visits {
    if followed.has(visit.address) and has_visited(others, visit.address) { others.has(visit) }
  }

  claim others.has(visits[at])
  decreases at

  address = visits[at].address
  if at > 0 and visits[..at].find_where(visit => visit.onward.has(address)) is some(earlier) {
    prove is_handled(company, one, visits[earlier])
    is_shared(company, followed, one, visits, other, others, earlier)
  }
}
