// Changes to the settings that might bring a missing message back.
import json { Json }
import unicode
import ../mail/company { Company, has_rule, rule_at }
import ../mail/junk { Junk, Party }
import ../mail/message { Address, Test }
import ../mail/rules { Action, Condition, Rule, RuleId, inbox }
import ../mail/subject { Phrase }
import ./explanations { Explanation }
import ./interview { Interview }

pub type Fix =
  | add_exception(RuleId, Test)
  | add_first_rule(mailbox: Address, rule: Rule)
  | turn_off(RuleId)
  | turn_on(RuleId)
  | forward_instead(RuleId)
  | move_up(RuleId, to: Size)
  | stop_stopping(RuleId)
  | keep_copy(mailbox: Address)
  | stop_forwarding(mailbox: Address)
  | accept_outsiders(group: Address)
  | add_member(group: Address, member: Address)
  | add_filter_exception(position: Size, test: Test)
  | turn_off_filter_rule(position: Size)
  | unblock(mailbox: Address, party: Party)
  | make_safe(mailbox: Address, sender: Address)

// The address whose settings the fix is for, or none if it's for the filter.
pub spec fn Fix.owner(self) -> Address? {
  match self {
    :add_exception(id, _) | :move_up(id, _) => id.mailbox
    :turn_off(id) | :turn_on(id) | :forward_instead(id) | :stop_stopping(id) => id.mailbox
    :add_first_rule(mailbox, _) | :keep_copy(mailbox) | :stop_forwarding(mailbox) => mailbox
    :accept_outsiders(group) | :add_member(group, _) => group
    :unblock(mailbox, _) | :make_safe(mailbox, _) => mailbox
    :add_filter_exception(_, _) | :turn_off_filter_rule(_) => none
  }
}

// The company has the setting that the fix is for, as it does for any that was suggested for it.
pub fn Fix.fits(self, company: Company) -> Bool {
  match self {
    :add_exception(id, _) | :turn_off(id) | :turn_on(id) | :stop_stopping(id) =>
      has_rule(company, id)
    :forward_instead(id) => has_rule(company, id) and rule_at(company, id).action is :redirect(_)
    :move_up(id, to) => has_rule(company, id) and to < id.position
    :add_first_rule(mailbox, _) | :keep_copy(mailbox) | :stop_forwarding(mailbox) =>
      company.mailbox(mailbox) is not none
    :accept_outsiders(group) | :add_member(group, _) => company.group(group) is not none
    :unblock(mailbox, _) | :make_safe(mailbox, _) => company.mailbox(mailbox) is not none
    :add_filter_exception(position, _) | :turn_off_filter_rule(position) =>
      position < company.filter.size
  }
}

// The company as it would be. The fix has to fit it.
pub fn Fix.applied_to(self, take company: Company) -> Company {
  // Nobody else's settings are touched.
  claim result.domain == (old company).domain and result.contacts == (old company).contacts
  claim @owner() is none or result.filter == (old company).filter
  claim every address: Address {
    address == @owner() or result.entries.get(address) == (old company).entries.get(address)
  }

  match self {
    :add_exception(id, test) =>
      rule_at(edit company, id).conditions.push(Condition { test, is_exception: true })
    :add_first_rule(mailbox, rule) => company.known_mailbox(mailbox).rules.insert(0, rule)
    :turn_off(id) => rule_at(edit company, id).is_on = false
    :turn_on(id) => rule_at(edit company, id).is_on = true
    :forward_instead(id) => {
      edit rule = rule_at(edit company, id)
      rule.action =
        :forward(rule.action.target() else panic("only a redirect can become a forward"))
    }
    :move_up(id, to) => {
      edit listed = company.known_mailbox(id.mailbox).rules
      rule = listed.remove(id.position)
      listed.insert(to, rule)
    }
    :stop_stopping(id) => rule_at(edit company, id).stops = false
    :keep_copy(mailbox) => {
      if edit company.known_mailbox(mailbox).forwarding is some(forwarding) {
        forwarding.keeps_copy = true
      }
    }
    :stop_forwarding(mailbox) => company.known_mailbox(mailbox).forwarding = none
    :accept_outsiders(group) => company.known_group(group).accepts_outsiders = true
    :add_member(group, member) => company.known_group(group).members.push(member)
    :add_filter_exception(position, test) =>
      company.filter[position].conditions.push(Condition { test, is_exception: true })
    :turn_off_filter_rule(position) => company.filter[position].is_on = false
    :unblock(mailbox, party) => company.known_mailbox(mailbox).unlist(party)
    :make_safe(mailbox, sender) => company.known_mailbox(mailbox).lists[:address(sender)] = :safe
  }

  company
}

// These are only proposals. The preview says which of them would work.
pub fn suggest(interview: Interview, explanation: Explanation) -> List<Fix> {
  breakers =
    explanation.parts_of_loops().flat_map(members => loop_breakers(interview.company, members))
  Set.of(for_cause(interview, explanation) + breakers).keys()
}

fn for_cause(interview: Interview, explanation: Explanation) -> List<Fix> {
  match explanation.cause {
    :in_inbox => []
    :quarantined(position) => for_filter_rule(interview, position)
    :junked(mailbox, why) => for_junk(interview, mailbox, why)
    :skipped(id, :junk(why)) => for_junk(interview, id.mailbox, why)
    :filed(id) => exceptions(interview, id)
      + first_rule(interview, id.mailbox, :move(inbox))
      + [Fix.turn_off(id)]
    :redirected(id) if leaks(interview.company, id) => [:turn_off(id)]
    :redirected(id) => [Fix.turn_off(id), Fix.forward_instead(id)] + exceptions(interview, id)
    :forwarded(mailbox) | :skipped(RuleId { mailbox, .. }, :forwarding) => [
      :stop_forwarding(mailbox),
      :keep_copy(mailbox),
    ]
    :refused(group) => [:accept_outsiders(group)]
    :skipped(id, :stop_rule(stop)) => [
      :move_up(id, stop),
      :stop_stopping(RuleId { ..id, position: stop }),
      pass_on(interview, id.mailbox),
    ]
    :missed(id) if not rule_at(interview.company, id).is_on => [
      :turn_on(id),
      pass_on(interview, id.mailbox),
    ]
    :missed(id) => [pass_on(interview, id.mailbox)]
    :left_out(group) if interview.company.group(group) is not none => [
      :add_member(group, interview.caller),
    ]
    :left_out(_) => []
  }
}

fn for_filter_rule(interview: Interview, position: Size) -> List<Fix> {
  tests_to_spare(interview, interview.company.filter[position].conditions)
      .map(test => Fix.add_filter_exception(position, test))
    + [Fix.turn_off_filter_rule(position)]
}

fn for_junk(interview: Interview, mailbox: Address, why: Junk) -> List<Fix> {
  var fixes: List<Fix> = match why {
    :marked(position) => for_filter_rule(interview, position)
    :blocked(party) => [:unblock(mailbox, party)]
  }

  if why is not :blocked(:address(_)) and interview.sender is some(:known(sender)) {
    fixes.push(:make_safe(mailbox, sender))
  }

  fixes
}

// A rule that sends mail out of the company may be an intruder's, so no fix leaves it running.
fn leaks(company: Company, id: RuleId) -> Bool {
  rule_at(company, id).action.target() is some(to) and not company.is_inside(to)
}

// A rule for this sender that comes before all the others.
fn first_rule(interview: Interview, mailbox: Address, action: Action) -> List<Fix> {
  some(:known(sender)) = interview.sender else return []
  conditions: List<Condition> = [Condition { test: :from(sender) }]
  rule = Rule {
    name: "From {interview.company.name_of(sender)}",
    conditions,
    stops: action is :move(_),
    action,
  }

  [:add_first_rule(mailbox, rule)]
}

// Forwards the caller a copy of this sender's mail, or of everything if the sender isn't known.
fn pass_on(interview: Interview, mailbox: Address) -> Fix {
  action = Action.forward(interview.caller)
  first_rule(interview, mailbox, action).first()
    else :add_first_rule(mailbox, Rule { name: "Pass everything on", conditions: [], action })
}

fn exceptions(interview: Interview, id: RuleId) -> List<Fix> {
  tests_to_spare(interview, rule_at(interview.company, id).conditions)
    .map(test => Fix.add_exception(id, test))
}

// Exceptions to these conditions that would spare this message, made from what's known of it.
fn tests_to_spare(interview: Interview, conditions: [Condition]) -> List<Test> {
  var tests = List<Test>()
  for condition in conditions {
    :subject_has(phrase) = condition.test else continue
    if not condition.is_exception and longer_word(interview, phrase) is some(word) {
      tests.push(:subject_has(word))
    }
  }

  // To make an exception of a rule's only sender is just to turn it off.
  if interview.sender is some(:known(sender))
      and not conditions.has(Condition { test: :from(sender) }) {
    tests.push(:from(sender))
  }

  tests
}

// The word that a phrase was only part of, as "sale" is of "wholesale", in as much of the subject
// as was given.
fn longer_word(interview: Interview, phrase: Phrase) -> Phrase? {
  subject = try interview.subject?.least()
  words = subject.pieces.flat_map(
    piece => unicode.split_where(piece, c => not unicode.is_word_char(c)).map(word => Text(word))
  )
  words.first_where(word => word != phrase and word.contains(phrase))
}

fn loop_breakers(company: Company, members: [Address]) -> List<Fix> {
  var fixes = List<Fix>()
  for address in members {
    mailbox = company.mailbox(address) else continue
    if mailbox.forwarding is some(forwarding) and members.has(forwarding.to) {
      fixes.push(:stop_forwarding(address))
    }

    if not mailbox.runs_rules() { continue }
    for position, rule in mailbox.rules {
      if rule.is_on and rule.action.target() is some(to) and members.has(to) {
        fixes.push(:turn_off(RuleId { mailbox: address, position }))
      }
    }
  }

  fixes
}

pub Fix is Json
