// Inbox rules, and the order in which they run.
import json { Json }
import ./message { Address, Message, Test }

pub const inbox = "Inbox"

// An exception is a condition whose test has to fail.
pub data Condition { test: Test, is_exception: Bool = false }

pub fn Condition.is_met(self, message: Message) -> Bool { message.passes(@test) != @is_exception }

// A forward sends on a copy, and a redirect sends on the message itself.
pub type Action = move(folder: Text) | forward(to: Address) | redirect(to: Address)

pub fn Action.target(self) -> Address? {
  match self {
    :move(_) => none
    :forward(to) | :redirect(to) => to
  }
}

pub data Rule {
  name: Text,
  conditions: List<Condition>,
  action: Action,
  stops: Bool = false,
  is_on: Bool = true,
}

pub fn Rule.matches(self, message: Message) -> Bool {
  @is_on and @conditions.all(condition => condition.is_met(message))
}

// A rule, by its mailbox and its position in the list, from 0.
pub data RuleId { mailbox: Address, position: Size }

// What became of a rule when a message arrived.
pub type Verdict = ran | missed | hidden

// Whether a stop rule above this position has matched.
pub spec fn is_hidden(rules: [Rule], position: Int, message: Message) -> Bool {
  any above in 0..min(position, rules.size) { rules[above].stops and rules[above].matches(message) }
}

// The rule at this position matches, and no stop rule hides it.
pub spec fn runs(rules: [Rule], position: Int, message: Message) -> Bool {
  0 <= position < rules.size
    and rules[position].matches(message)
    and not is_hidden(rules, position, message)
}

// The rule at this position is the last that runs and moves or redirects the message.
pub spec fn decides(rules: [Rule], position: Int, message: Message) -> Bool {
  runs(rules, position, message)
    and rules[position].action is not :forward(_)
    and every at, rule in rules {
      if at > position and runs(rules, at, message) { rule.action is :forward(_) }
    }
}

pub spec fn are_verdicts(rules: [Rule], message: Message, verdicts: [Verdict]) -> Bool {
  verdicts.size == rules.size and every at in 0..rules.size {
    (verdicts[at] == :hidden) == is_hidden(rules, at, message)
      and (verdicts[at] == :ran) == runs(rules, at, message)
  }
}

// Gives a verdict for each rule.
pub fn run(rules: [Rule], message: Message) -> List<Verdict> {
  claim are_verdicts(rules, message, result)

  var verdicts = List<Verdict>(), has_stopped = false
  for rule in rules {
    if has_stopped {
      verdicts.push(:hidden)
    } else if rule.matches(message) {
      verdicts.push(:ran)
      has_stopped = rule.stops
    } else {
      verdicts.push(:missed)
    }
  }

  verdicts
}

// The position of the rule that decides where the mailbox's own copy ends up. Each rule acts on
// what the earlier ones left, so that's the last one to move or redirect it.
pub fn last_word(rules: [Rule], verdicts: [Verdict]) -> Size? {
  require verdicts.size == rules.size
  claim if result is some(at) {
    at < rules.size and verdicts[at] == :ran and rules[at].action is not :forward(_)
  }

  claim every at, rule in rules {
    if verdicts[at] == :ran and rule.action is not :forward(_) {
      result is some(last) and at <= last
    }
  }

  for at, rule in reverse rules {
    if verdicts[at] == :ran and rule.action is not :forward(_) { return at }
  }

  none
}

// The folder that the message ends in, or none if it was redirected away.
pub fn final_folder(rules: [Rule], verdicts: [Verdict]) -> Text? {
  require verdicts.size == rules.size
  claim match last_word(rules, verdicts) {
    some(last) => if result is some(folder) {
      rules[last].action == :move(folder)
    } else {
      rules[last].action is :redirect(_)
    }
    none => result == inbox
  }

  at = last_word(rules, verdicts) else return inbox
  if rules[at].action is :move(folder) { folder } else { none }
}

// The addresses that the rules send the message on to.
pub fn targets(rules: [Rule], verdicts: [Verdict]) -> List<Address> {
  require verdicts.size == rules.size
  claim every address: Address {
    result.has(address)
      == any at, rule in rules { verdicts[at] == :ran and rule.action.target() == address }
  }

  var found = List<Address>()
  for at, rule in rules {
    if verdicts[at] == :ran and rule.action.target() is some(to) { found.push(to) }
  }

  found
}

// Nothing that's listed below a matching stop rule can move a message or send it anywhere.
pub proof fn nothing_gets_past_a_stop(rules: [Rule], stop: Size, message: Message) {
  require stop < rules.size and rules[stop].stops and rules[stop].matches(message)
  claim if last_word(rules, run(rules, message)) is some(at) { at <= stop }
  claim every address in targets(rules, run(rules, message)) {
    any at in 0..=stop { rules[at].action.target() == address }
  }
}

pub Condition is Json
pub Action is Json
pub Rule is Json
pub RuleId is Json
