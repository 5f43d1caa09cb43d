// Finds the first setting on a message's path that could go either way.
import ../mail/company { Company, Stop }
import ../mail/message { Address, Message, Test }
import ../mail/rules { Condition, Rule }
import ./facts { Facts, Fork, adds_no_cases, divides }

// The two messages can't be handled differently at this address.
pub spec fn treats_alike(company: Company, address: Address, one: Message, other: Message) -> Bool {
  if company.handle(address, one) returns first {
    if company.handle(address, other) returns second { first == second }
  }
}

pub spec fn is_settled_at(company: Company, facts: Facts, address: Address) -> Bool {
  every message: Message {
    if facts.fits(message) { treats_alike(company, address, message, facts.example()) }
  }
}

// The settings at this address make no test but these.
pub spec fn needs_only(company: Company, address: Address, tests: [Test]) -> Bool {
  match company.entries.get(address) {
    some(:group(group)) => group.accepts_outsiders or tests.has(:from_domain(company.domain))
    some(:mailbox(mailbox)) => every rule in mailbox.rules { rule_needs_only(rule, tests) }
    none => true
  }
}

spec fn rule_needs_only(rule: Rule, tests: [Test]) -> Bool {
  every condition in rule.conditions { not rule.is_on or tests.has(condition.test) }
}

pub fn first_fork(company: Company, facts: Facts, stops: [Stop]) -> Fork? {
  claim if result is some(fork) { divides(facts, fork) }
  claim every tests: List<Test> {
    if result is some(fork) and every stop in stops { needs_only(company, stop.address, tests) } {
      adds_no_cases(facts, fork, tests)
    }
  }

  claim if result is none {
    every stop in stops { is_settled_at(company, facts, stop.address) }
  }

  for stop in stops {
    if fork_at(company, facts, stop.address) is some(fork) { return fork }
  }

  none
}

fn fork_at(company: Company, facts: Facts, address: Address) -> Fork? {
  claim if result is some(fork) { divides(facts, fork) }
  claim every tests: List<Test> {
    if result is some(fork) and needs_only(company, address, tests) {
      adds_no_cases(facts, fork, tests)
    }
  }

  claim if result is none { is_settled_at(company, facts, address) }

  match company.entries.get(address) {
    some(:group(group)) if not group.accepts_outsiders => facts.fork(:from_domain(company.domain))
    some(:mailbox(mailbox)) if mailbox.runs_rules() => fork_in_rules(facts, mailbox.rules)
    else => none
  }
}

fn fork_in_rules(facts: Facts, listed: [Rule]) -> Fork? {
  claim if result is some(fork) { divides(facts, fork) }
  claim every tests: List<Test> {
    if result is some(fork) and every rule in listed { rule_needs_only(rule, tests) } {
      adds_no_cases(facts, fork, tests)
    }
  }

  claim every message: Message {
    if result is none and facts.fits(message) {
      rules.run(listed, message) == rules.run(listed, facts.example())
    }
  }

  example = facts.example()
  for at, rule in listed {
    invariant every message: Message {
      every above in 0..at {
        if facts.fits(message) {
          listed[above].matches(message) == listed[above].matches(example)
        }
      }
    }

    if fork_in_rule(facts, rule) is some(fork) { return fork }
    if rule.stops and rule.matches(example) { return none }
  }

  none
}

fn fork_in_rule(facts: Facts, rule: Rule) -> Fork? {
  claim if result is some(fork) { divides(facts, fork) }
  claim every tests: List<Test> {
    if result is some(fork) and rule_needs_only(rule, tests) { adds_no_cases(facts, fork, tests) }
  }

  claim every message: Message {
    if result is none and facts.fits(message) {
      rule.matches(message) == rule.matches(facts.example())
    }
  }

  if not rule.is_on { return none }

  for condition in rule.conditions {
    if facts.fork(condition.test) is some(fork) {
      // A rule whose conditions can't all be met is settled, whatever this one would do.
      return if example_meeting(facts, rule.conditions) is none { none } else { fork }
    }
  }

  none
}

// A message that fits the facts and meets all of the conditions, if there can be one.
pub fn example_meeting(facts: Facts, conditions: [Condition]) -> Message? {
  claim if result is some(message) { facts.fits(message) and meets(message, conditions) }
  claim every message: Message {
    if result is none and facts.fits(message) { not meets(message, conditions) }
  }

  var left = facts
  for at, condition in conditions {
    invariant every message: Message {
      left.fits(message) == (facts.fits(message) and meets(message, conditions[..at]))
    }

    if left.fork(condition.test) is some(fork) {
      left = if condition.is_exception { fork.failing } else { fork.passing }
    } else if not condition.is_met(left.example()) {
      return none
    }
  }

  left.example()
}

pub spec fn meets(message: Message, conditions: [Condition]) -> Bool {
  every condition in conditions { condition.is_met(message) }
}

// Every message that fits the facts matches the rule.
pub fn must_match(facts: Facts, rule: Rule) -> Bool {
  claim every message: Message {
    if result and facts.fits(message) { rule.matches(message) }
  }

  rule.matches(facts.example()) and fork_in_rule(facts, rule) is none
}
