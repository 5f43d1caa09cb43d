// Finds the first setting on a message's path that could go either way.
import ../mail/company { Company, Mailbox }
import ../mail/filter { catcher_of, mark_on }
import ../mail/handling { Visit, handle, judgment_in }
import ../mail/junk { Lists, makes_a_difference }
import ../mail/message { Address, Message, Test }
import ../mail/rules { Condition, Rule }
import ./facts { Facts, Fork, adds_no_cases, divides }

// The two messages can't be handled differently at this address.
pub spec fn treats_alike(company: Company, address: Address, one: Message, other: Message) -> Bool {
  if handle(company, address, one) returns first {
    if handle(company, address, other) returns second { first == second }
  }
}

pub spec fn is_settled_at(company: Company, facts: Facts, address: Address) -> Bool {
  every message: Message {
    if facts.fits(message) { treats_alike(company, address, message, facts.example()) }
  }
}

// The same filter rule catches every message that fits the facts, or none catches any.
pub spec fn is_filter_settled(company: Company, facts: Facts) -> Bool {
  every message: Message {
    if facts.fits(message) {
      catcher_of(company, message) == catcher_of(company, facts.example())
    }
  }
}

// The filter makes no test but these.
pub spec fn filter_needs_only(company: Company, tests: [Test]) -> Bool {
  every rule in company.filter {
    if rule.is_on {
      tests.has(:from_domain(company.domain)) and test_only(rule.conditions, tests)
    }
  }
}

// The settings at this address make no test but these.
pub spec fn needs_only(company: Company, address: Address, tests: [Test]) -> Bool {
  match company.entries.get(address) {
    some(:group(group)) => group.accepts_outsiders or tests.has(:from_domain(company.domain))
    some(:mailbox(mailbox)) => mailbox_needs_only(mailbox, tests)
    none => true
  }
}

spec fn mailbox_needs_only(mailbox: Mailbox, tests: [Test]) -> Bool {
  (every party, _ in mailbox.lists { tests.has(party.test()) })
    and every rule in mailbox.rules { rule_needs_only(rule, tests) }
}

spec fn rule_needs_only(rule: Rule, tests: [Test]) -> Bool {
  not rule.is_on or test_only(rule.conditions, tests)
}

spec fn test_only(conditions: [Condition], tests: [Test]) -> Bool {
  every condition in conditions { tests.has(condition.test) }
}

pub fn fork_in_filter(company: Company, facts: Facts) -> Fork? {
  claim if result is some(fork) { divides(facts, fork) }
  claim every tests: List<Test> {
    if result is some(fork) and filter_needs_only(company, tests) {
      adds_no_cases(facts, fork, tests)
    }
  }

  claim if result is none { is_filter_settled(company, facts) }

  // Mail from inside skips the filter, which matters only if a rule could catch an outsider's.
  if facts.fork(:from_domain(company.domain)) is some(fork) {
    can_catch = company.filter.any(
      rule => rule.is_on and example_meeting(fork.failing, rule.conditions) is not none
    )
    return if can_catch { fork } else { none }
  }

  example = facts.example()
  if company.is_inside(example.sender) { return none }
  for at, rule in company.filter {
    invariant every message: Message {
      every above in 0..at {
        if facts.fits(message) { not company.filter[above].matches(message) }
      }
    }

    if rule.is_on and fork_in_conditions(facts, rule.conditions) is some(fork) { return fork }
    if rule.matches(example) { return none }
  }

  none
}

pub fn first_fork(company: Company, facts: Facts, visits: [Visit]) -> Fork? {
  proved require is_filter_settled(company, facts)
  claim if result is some(fork) { divides(facts, fork) }
  claim every tests: List<Test> {
    if result is some(fork)
        and every visit in visits { needs_only(company, visit.address, tests) } {
      adds_no_cases(facts, fork, tests)
    }
  }

  claim if result is none {
    every visit in visits { is_settled_at(company, facts, visit.address) }
  }

  for visit in visits {
    if fork_at(company, facts, visit.address) is some(fork) { return fork }
  }

  none
}

fn fork_at(company: Company, facts: Facts, address: Address) -> Fork? {
  proved require is_filter_settled(company, facts)
  claim if result is some(fork) { divides(facts, fork) }
  claim every tests: List<Test> {
    if result is some(fork) and needs_only(company, address, tests) {
      adds_no_cases(facts, fork, tests)
    }
  }

  claim if result is none { is_settled_at(company, facts, address) }

  match company.entries.get(address) {
    some(:group(group)) if not group.accepts_outsiders => facts.fork(:from_domain(company.domain))
    some(:mailbox(mailbox)) if mailbox.runs_rules() => {
      example = facts.example()
      if fork_in_lists(facts, mailbox.lists, mark_on(company, example)) is some(fork) {
        return fork
      }

      if judgment_in(company, mailbox, example).junk is not none { return none }
      fork_in_rules(facts, mailbox.rules)
    }
    else => none
  }
}

// An entry that makes no difference justifies no question, so it mustn't split the cases either.
fn fork_in_lists(facts: Facts, lists: Lists, mark: Size?) -> Fork? {
  claim if result is some(fork) { divides(facts, fork) }
  claim every tests: List<Test> {
    if result is some(fork) and every party, _ in lists { tests.has(party.test()) } {
      adds_no_cases(facts, fork, tests)
    }
  }

  claim every message: Message {
    every party, _ in lists {
      if result is none
          and facts.fits(message)
          and makes_a_difference(lists, party, mark is not none) {
        message.passes(party.test()) == facts.example().passes(party.test())
      }
    }
  }

  for party, _ in lists {
    if makes_a_difference(lists, party, mark is not none)
        and facts.fork(party.test()) is some(fork) {
      return fork
    }
  }

  none
}

fn fork_in_rules(facts: Facts, listed: [Rule]) -> Fork? {
  claim if result is some(fork) { divides(facts, fork) }
  claim every tests: List<Test> {
    if result is some(fork) and every rule in listed { rule_needs_only(rule, tests) } {
      adds_no_cases(facts, fork, tests)
    }
  }

  claim every message: Message {
    if result is none and facts.fits(message) {
      rules.run(listed, message) == rules.run(listed, facts.example())
    }
  }

  example = facts.example()
  for at, rule in listed {
    invariant every message: Message {
      every above in 0..at {
        if facts.fits(message) {
          listed[above].matches(message) == listed[above].matches(example)
        }
      }
    }

    if rule.is_on and fork_in_conditions(facts, rule.conditions) is some(fork) { return fork }
    if rule.stops and rule.matches(example) { return none }
  }

  none
}

fn fork_in_conditions(facts: Facts, conditions: [Condition]) -> Fork? {
  claim if result is some(fork) { divides(facts, fork) }
  claim every tests: List<Test> {
    if result is some(fork) and test_only(conditions, tests) { adds_no_cases(facts, fork, tests) }
  }

  claim every message: Message {
    if result is none and facts.fits(message) {
      meets(message, conditions) == meets(facts.example(), conditions)
    }
  }

  for condition in conditions {
    if facts.fork(condition.test) is some(fork) {
      // A rule whose conditions can't all be met is settled, whatever this one would do.
      return if example_meeting(facts, conditions) is none { none } else { fork }
    }
  }

  none
}

// A message that fits the facts and meets all of the conditions, if there can be one.
pub fn example_meeting(facts: Facts, conditions: [Condition]) -> Message? {
  claim if result is some(message) { facts.fits(message) and meets(message, conditions) }
  claim every message: Message {
    if result is none and facts.fits(message) { not meets(message, conditions) }
  }

  var left = facts
  for at, condition in conditions {
    invariant every message: Message {
      left.fits(message) == (facts.fits(message) and meets(message, conditions[..at]))
    }

    if left.fork(condition.test) is some(fork) {
      left = if condition.is_exception { fork.failing } else { fork.passing }
    } else if not condition.is_met(left.example()) {
      return none
    }
  }

  left.example()
}

pub spec fn meets(message: Message, conditions: [Condition]) -> Bool {
  every condition in conditions { condition.is_met(message) }
}

// Every message that fits the facts matches the rule.
pub fn must_match(facts: Facts, rule: Rule) -> Bool {
  claim every message: Message {
    if result and facts.fits(message) { rule.matches(message) }
  }

  rule.matches(facts.example()) and fork_in_conditions(facts, rule.conditions) is none
}
