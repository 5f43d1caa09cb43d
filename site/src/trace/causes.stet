// Which setting kept a message out of someone's Inbox.
import ../mail/company { Company, Mailbox, Stop }
import ../mail/delivery { visits }
import ../mail/graph { upstream }
import ../mail/message { Address }
import ../mail/rules { inbox, last_word }

// A rule, by its mailbox and its position in the list, from 0.
pub data RuleId { mailbox: Address, position: Size }

pub type Cause =
  | in_inbox
  | filed(RuleId)
  | redirected(RuleId)
  // The mailbox forwards everything and keeps no copy, so its rules never ran.
  | forwarded(mailbox: Address)
  | refused(group: Address)
  // The rule that would have passed the message on is below a stop rule.
  | hidden(rule: RuleId, stop: Size)
  // The rule that would have passed it on didn't match, or is turned off.
  | missed(RuleId)
  // Nothing leads from the address that it was sent to, to the caller.
  | left_out(Address)

// The address whose settings are responsible.
pub fn Cause.owner(self) -> Address? {
  match self {
    :in_inbox => none
    :filed(id) | :redirected(id) | :hidden(id, _) | :missed(id) => id.mailbox
    :forwarded(address) | :refused(address) | :left_out(address) => address
  }
}

// The rule that's responsible, if it's a rule.
pub fn Cause.rule(self) -> RuleId? {
  match self {
    :filed(id) | :redirected(id) | :missed(id) => id
    :hidden(id, stop) => RuleId { ..id, position: stop }
    else => none
  }
}

// The caller's own address, and each one whose mail could be passed on to it.
pub fn ways_to(company: Company, caller: Address) -> List<Address> {
  upstream(company.wiring(), [caller])
}

// `stops` is the delivery of a message that was sent to `address`, or at least its stops on the
// ways to the caller.
pub fn cause_of(company: Company, caller: Address, address: Address, stops: [Stop]) -> Cause {
  if stops.first_where(stop => stop.address == caller) is some(own) {
    mailbox = company.mailbox(caller) else panic("a caller has a mailbox")
    return cause_on_arrival(mailbox, own)
  }

  untried = untried_ways(company, caller, stops)
  for stop in stops {
    if cause_at(company, stop, untried) is some(cause) { return cause }
  }

  :left_out(address)
}

// The addresses that lead to the caller without going back to one of the stops. A setting that kept
// the message from any other address changed nothing, since a stop drops a second copy.
fn untried_ways(company: Company, caller: Address, stops: [Stop]) -> List<Address> {
  var wiring = company.wiring()
  wiring.retain((from, _) => not visits(stops, from))
  upstream(wiring, [caller])
}

// The setting at this stop that kept the message from an untried way, if one did.
fn cause_at(company: Company, stop: Stop, untried: [Address]) -> Cause? {
  match try company.entries.get(stop.address) {
    :group(group) if group.members.any(member => untried.has(member)) => :refused(stop.address)
    :group(_) => none
    :mailbox(mailbox) => cause_on_the_way(mailbox, stop, untried)
  }
}

fn cause_on_arrival(mailbox: Mailbox, stop: Stop) -> Cause {
  if stop.folder == inbox { return :in_inbox }
  if not mailbox.runs_rules() { return :forwarded(stop.address) }

  position = last_word(mailbox.rules, stop.verdicts) else panic("only a rule moves a message")
  rule = RuleId { mailbox: stop.address, position }
  if stop.folder is none { :redirected(rule) } else { :filed(rule) }
}

// Looks for a rule here that could have sent the message toward the caller, and says why it didn't.
fn cause_on_the_way(mailbox: Mailbox, stop: Stop, untried: [Address]) -> Cause? {
  onward = List
    .filled_by(mailbox.rules.size, at => Size(at))
    .filter(at => mailbox.rules[at].action.target() is some(to) and untried.has(to))
  position = onward.first_where(at => mailbox.rules[at].is_on) else try onward.first()
  if not mailbox.runs_rules() { return :forwarded(stop.address) }

  rule = RuleId { mailbox: stop.address, position }
  if stop.verdicts[position] == :missed or not mailbox.rules[position].is_on {
    return :missed(rule)
  }

  :hidden(rule, stop.verdicts.find_last_where(verdict => verdict == :ran) else panic("a stop ran"))
}
