// Which setting kept a message out of someone's Inbox.
import ../mail/company { Company, Mailbox, mentions }
import ../mail/delivery { has_visited, route }
import ../mail/graph { has_link, reach, upstream }
import ../mail/handling { Visit, obeys_mailbox, obeys_settings }
import ../mail/junk { Junk, Party }
import ../mail/message { Address, Message }
import ../mail/rules { Rule, RuleId, Verdict, inbox, is_hidden, last_word, runs }
import ./blame {
  blocks, could_match, explains, gets_to_rules, hands_on, has_untried_ways_in, holds_back,
  is_cut_off, is_fair, is_kept_out, is_meant_for, is_not_for, is_part_of_delivery, is_untried_way,
  meets_only_other_rules, needs_no_rule, outsiders_are_cut_off, skipped_rule_could_match,
  would_send,
}
import ./cases { is_sealed }
import ./facts { Facts }
import ./forks { example_meeting, meets }

pub type Cause =
  | in_inbox
  // The filter rule at this position kept it from every group and mailbox.
  | quarantined(position: Size)
  // The caller's own mailbox took it for junk.
  | junked(mailbox: Address, why: Junk)
  | filed(RuleId)
  | redirected(RuleId)
  // The caller's own mailbox forwards everything, and keeps no copy.
  | forwarded(mailbox: Address)
  | refused(group: Address)
  // The rule that would have passed the message on never ran, because of another setting.
  | skipped(rule: RuleId, by: Skipper)
  // The rule that would have passed it on didn't match, or is turned off.
  | missed(RuleId)
  // Nothing leads from the address that it was sent to, to the caller. Or it's a group, and only
  // rules for other mail do.
  | left_out(Address)

// What can keep a mailbox from trying one of its rules.
pub type Skipper =
  // The rule at this position is above it, and ran, and said to stop.
  | stop_rule(position: Size)
  // The mailbox took the message for junk, which runs no rules.
  | junk(Junk)
  // The mailbox's forwarding keeps no copy for the rules to see.
  | forwarding

// The address at which the message went astray, if it got as far as one.
pub fn Cause.owner(self) -> Address? {
  match self {
    :in_inbox | :quarantined(_) => none
    :filed(id) | :redirected(id) | :skipped(id, _) | :missed(id) => id.mailbox
    :junked(address, _) | :forwarded(address) | :refused(address) | :left_out(address) => address
  }
}

// The inbox rule that's responsible, if it's one of those.
pub fn Cause.rule(self) -> RuleId? {
  match self {
    :filed(id) | :redirected(id) | :missed(id) => id
    :skipped(id, :stop_rule(position)) => RuleId { ..id, position }
    else => none
  }
}

// Why the message was junk, if that's what is responsible.
fn Cause.junk(self) -> Junk? {
  if self is :junked(_, why) | :skipped(_, :junk(why)) { why } else { none }
}

// The position of the filter rule that's responsible, if it's one of those.
pub fn Cause.filter_rule(self) -> Size? {
  if self is :quarantined(position) { return position }
  if @junk() is some(:marked(position)) { position } else { none }
}

// The blocked entry that's responsible, if it's one of those. It's in the owner's mailbox.
pub fn Cause.entry(self) -> Party? {
  if @junk() is some(:blocked(party)) { party } else { none }
}

// Whether the message was meant to go on from where a setting kept it. They're in order from the
// best reason to blame that setting to the worst.
type Intent = meant | meant_but_off | not_meant | not_meant_and_off

fn Intent.is_for_other_mail(self) -> Bool { self is :not_meant | :not_meant_and_off }

data Obstacle { cause: Cause, intent: Intent }

// `visits` is the delivery of a message that fits the facts and wasn't quarantined, or at least its
// visits on the ways to the caller.
pub fn cause_of(company: Company, caller: Address, facts: Facts, visits: [Visit]) -> Cause {
  claim every message: Message {
    if facts.fits(message) and is_part_of_delivery(company, caller, message, visits) {
      explains(company, caller, message, visits, result)
    }
  }

  claim every message: Message {
    if facts.fits(message) and is_part_of_delivery(company, caller, message, visits) {
      is_fair(company, caller, facts, message, visits, result)
    }
  }

  if visits.first_where(visit => visit.address == caller) is some(own) {
    mailbox = company.mailbox(caller) else panic("a caller has a mailbox")
    return cause_on_arrival(mailbox, own)
  }

  untried = untried_ways(company, caller, visits)
  obstacles = visits.filter_map(visit => obstacle_at(company, facts, visit, untried))
  if obstacles.min_by(it => Int(it.intent)) is some(best) {
    if not is_not_in_group(company, facts.address, visits, obstacles) {
      prove not meets_only_other_rules(company, caller, facts, visits)
      return best.cause
    }

    prove every message: Message {
      if facts.fits(message) and is_part_of_delivery(company, caller, message, visits) {
        is_not_for(company, message, caller)
      }
    } by {
      prove every visit in visits {
        every to in untried {
          if company.entries.get(visit.address) is some(entry) {
            not would_send(entry, message, to)
          }
        }
      }

      is_kept_out(company, caller, message, visits, untried)
    }

    return :left_out(facts.address)
  }

  prove every message: Message {
    if is_part_of_delivery(company, caller, message, visits) { is_sealed(company, untried) }
  }

  prove if is_sealed(company, untried) and not untried.has(facts.address) {
    is_cut_off(company, facts.address, caller)
  } by {
    outsiders_are_cut_off(company, caller, untried)
  }

  :left_out(facts.address)
}

// It was sent to a group, and met no rule toward the caller that could match it. If it took a rule
// to get as far as an obstacle, then it did meet one.
fn is_not_in_group(
  company: Company,
  address: Address,
  visits: [Visit],
  obstacles: [Obstacle],
) -> Bool {
  if company.group(address) is none { return false }

  unaided = reached_without_rules(company, address, visits)
  obstacles.all(
    it => it.intent.is_for_other_mail() and it.cause.owner() is some(owner) and unaided.has(owner)
  )
}

// Where groups and forwarding alone took the message.
fn reached_without_rules(company: Company, address: Address, visits: [Visit]) -> List<Address> {
  claim every to: Address {
    if needs_no_rule(company, visits, address, to) { result.has(to) }
  }

  links = route(visits.map(visit => without_rules(company, visit)))
  found = reach(links, [address])
  prove every visit in visits {
    every next in visit.onward {
      if found.has(visit.address) and hands_on(company, visit.address, next) { found.has(next) }
    }
  } by {
    prove has_link(links, visit.address, next) or not hands_on(company, visit.address, next)
  }

  found
}

fn without_rules(company: Company, visit: Visit) -> Visit {
  mailbox = company.mailbox(visit.address) else return visit
  Visit { ..visit, onward: visit.onward.filter(to => mailbox.forwarding?.to == to) }
}

// The addresses that lead to the caller without going back to one that was visited. A setting that
// kept the message from any other address changed nothing, since an address drops a second copy.
fn untried_ways(company: Company, caller: Address, visits: [Visit]) -> List<Address> {
  proved require not has_visited(visits, caller)
  claim result.has(caller) and has_untried_ways_in(company, visits, result)
  claim every way in result {
    is_untried_way(company, caller, visits, way) and not is_cut_off(company, way, caller)
  }

  var wiring = company.wiring()
  wiring.retain((from, _) => not has_visited(visits, from))
  upstream(wiring, [caller])
}

// The setting at this visit that kept the message from an untried way, if one did. Each claim is
// this visit's share of a rule in blame.stet, which `cause_of` has to keep.
fn obstacle_at(company: Company, facts: Facts, visit: Visit, untried: [Address]) -> Obstacle? {
  // For `explains`: the setting is at this address, and did keep the message from an untried way.
  claim every message: Message {
    if result is some(Obstacle { cause, .. })
        and facts.fits(message)
        and obeys_settings(company, message, visit)
        and every to in untried { not visit.onward.has(to) } {
      cause is not :left_out(_)
        and cause.owner() == visit.address
        and any to in untried { blocks(company, message, cause, to) }
    }
  }

  // For `is_fair`: a rule that's said to be skipped is on, and could match.
  claim if result is some(obstacle) { skipped_rule_could_match(company, facts, obstacle.cause) }

  // For `blames_only_a_hold_up`: it's called meant only if it could have been meant to go on.
  claim if result is some(Obstacle { cause, intent: :meant }) {
    cause is not :missed(_) and any like: Message {
      facts.fits(like) and any to in untried { is_meant_for(company, visit.address, like, to) }
    }
  }

  // For `blames_a_hold_up_first`: if it was meant to go on, it's called meant, which ranks first.
  claim every message: Message {
    every to in untried {
      if facts.fits(message)
          and obeys_settings(company, message, visit)
          and is_meant_for(company, visit.address, message, to) {
        result is some(Obstacle { intent: :meant, .. })
      }
    }
  }

  // For `is_cut_off`: there's no obstacle only if no setting here names a way that's still untried.
  claim every message: Message {
    if result is none
        and obeys_settings(company, message, visit)
        and company.entries.get(visit.address) is some(entry) {
      every to in untried {
        if mentions(entry, to) { visit.onward.has(to) }
      }
    }
  }

  // For `spares_rules_for_other_mail`: an obstacle is a setting here toward an untried way, and is
  // for other mail unless it would send on a message that fits.
  claim if result is some(Obstacle { cause, intent }) {
    cause.owner() == visit.address
      and company.entries.get(visit.address) is some(entry)
      and (any to in untried { mentions(entry, to) })
      and (intent.is_for_other_mail() or any like: Message {
        facts.fits(like) and any to in untried { would_send(entry, like, to) }
      })
  }

  // For `is_not_for`: a setting that would have sent this message on is never for other mail.
  claim every message: Message {
    every to in untried {
      if facts.fits(message)
          and obeys_settings(company, message, visit)
          and company.entries.get(visit.address) is some(entry)
          and would_send(entry, message, to)
          and not visit.onward.has(to) {
        result is some(obstacle) and not obstacle.intent.is_for_other_mail()
      }
    }
  }

  // A group is meant to pass on any message, so the example will do.
  prove facts.fits(facts.example())

  match try company.entries.get(visit.address) {
    :group(group) if group.members.any(member => untried.has(member)) => Obstacle {
      cause: :refused(visit.address),
      intent: :meant,
    }
    :group(_) => none
    :mailbox(mailbox) => obstacle_in(company, mailbox, facts, visit, untried)
  }
}

fn cause_on_arrival(mailbox: Mailbox, visit: Visit) -> Cause {
  if visit.folder == inbox { return :in_inbox }
  if not mailbox.runs_rules() { return :forwarded(visit.address) }
  if visit.judgment.junk is some(why) { return :junked(visit.address, why) }

  position = last_word(mailbox.rules, visit.verdicts) else panic("only a rule moves a message")
  rule = RuleId { mailbox: visit.address, position }
  if visit.folder is none { :redirected(rule) } else { :filed(rule) }
}

// Looks for a rule here that could have sent the message toward the caller, and says why it didn't.
fn obstacle_in(
  company: Company,
  mailbox: Mailbox,
  facts: Facts,
  visit: Visit,
  untried: [Address],
) -> Obstacle? {
  // There's an obstacle just if some rule here leads to an untried way.
  claim (result is none)
    == every rule in mailbox.rules { not (rule.action.target() is some(to) and untried.has(to)) }

  // What's blamed is at this address, and did keep the message from such a way.
  claim every message: Message {
    if result is some(Obstacle { cause, .. })
        and facts.fits(message)
        and obeys_mailbox(company, mailbox, message, visit)
        and every to in untried { not visit.onward.has(to) } {
      cause.owner() == visit.address
        and any to in untried { holds_back(company, mailbox, message, cause, to) }
    }
  }

  // It's called meant only if such a rule is on, and could match.
  claim if result is some(Obstacle { intent: :meant, .. }) {
    any rule in mailbox.rules {
      rule.action.target() is some(to) and untried.has(to) and could_match(facts, rule)
    }
  }

  // It's for other mail if no such rule's conditions could be met.
  claim if result is some(obstacle) and not obstacle.intent.is_for_other_mail() {
    any rule in mailbox.rules {
      rule.action.target() is some(to) and untried.has(to) and could_meet(facts, rule)
    }
  }

  // It isn't for other mail if one's could, unless that rule was tried and missed.
  claim every at, rule in mailbox.rules {
    if rule.action.target() is some(to)
        and untried.has(to)
        and could_meet(facts, rule)
        and not (rule.is_on and visit.verdicts.get(at) == :missed) {
      result is some(obstacle) and not obstacle.intent.is_for_other_mail()
    }
  }

  position = try List
    .filled_by(mailbox.rules.size, at => Size(at))
    .filter(at => mailbox.rules[at].action.target() is some(to) and untried.has(to))
    .min_by(at => Int(intent_of(mailbox.rules[at], visit.verdicts.get(at), facts)))
  intent = intent_of(mailbox.rules[position], visit.verdicts.get(position), facts)
  rule = RuleId { mailbox: visit.address, position }
  if intent != :meant { return Obstacle { cause: :missed(rule), intent } }
  if not mailbox.runs_rules() {
    return Obstacle { cause: :skipped(rule, :forwarding), intent }
  }

  if visit.judgment.junk is some(why) {
    return Obstacle { cause: :skipped(rule, :junk(why)), intent }
  }

  last_run = visit.verdicts.find_last_where(verdict => verdict == :ran) else panic("a stop ran")
  prove every message: Message {
    if obeys_mailbox(company, mailbox, message, visit)
        and every to in untried { not visit.onward.has(to) } {
      gets_to_rules(company, mailbox, message)
        and is_hidden(mailbox.rules, position, message)
        and runs(mailbox.rules, last_run, message)
        and last_run < position
        and mailbox.rules[last_run].stops
    }
  }

  Obstacle { cause: :skipped(rule, :stop_rule(last_run)), intent }
}

// A message that fits the facts meets the rule's conditions, whether or not the rule is on.
spec fn could_meet(facts: Facts, rule: Rule) -> Bool {
  any message: Message { facts.fits(message) and meets(message, rule.conditions) }
}

// A rule that was never tried on the message is judged by the facts.
fn intent_of(rule: Rule, verdict: Verdict?, facts: Facts) -> Intent {
  claim (result == :meant) == (verdict != :missed and could_match(facts, rule))
  claim result.is_for_other_mail()
    == (not could_meet(facts, rule) or (rule.is_on and verdict == :missed))

  can_meet = example_meeting(facts, rule.conditions) is not none
  if not rule.is_on {
    return if can_meet { :meant_but_off } else { :not_meant_and_off }
  }

  if can_meet and verdict != :missed { :meant } else { :not_meant }
}
