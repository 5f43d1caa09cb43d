// A slow, plain model of delivery. It shares only types with the code that it checks.
import ../mail/company { Company, Mailbox }
import ../mail/delivery { Ending, Place }
import ../mail/junk { Junk, Party }
import ../mail/message { Address, Message, Test }
import ../mail/rules { Condition, Rule, RuleId }
import ./causes { Cause, Skipper }

// What every copy of a message did.
pub data Trail {
  // The filter rule that quarantined the message, or that marked it.
  held_by: Size? = none,
  marked_by: Size? = none,
  // The addresses that each copy had been to, each time that it came to a new one.
  paths: List<List<Address>> = [],
  endings: List<Ending> = [],
  circles: List<List<Address>> = [],
  // What decided where each mailbox's own copy went.
  fates: Map<Address, Cause> = Map(),
  blocks: List<Block> = [],
}

// A setting kept a copy from going on from one address to another.
pub data Block { cause: Cause, from: Address, to: Address, intent: Intent }

// Whether the copy was meant to go on, or would have been if a rule were on, or neither.
pub type Intent = meant | meant_but_off | not_meant

fn intent_of(rule: Rule, message: Message) -> Intent {
  if not applies(Rule { ..rule, is_on: true }, message) { return :not_meant }
  if rule.is_on { :meant } else { :meant_but_off }
}

pub fn model(company: Company, message: Message) -> Trail {
  var trail = Trail {}
  for position, rule in company.filter {
    if message.sender.ends_with("@in") or not rule.is_on or not meets(message, rule.conditions) {
      continue
    }

    if rule.action == :quarantine {
      place = Place { mailbox: none, folder: "Quarantine" }
      return Trail { held_by: position, endings: [:landed(place)] }
    }

    trail.marked_by = position
    break
  }

  send(company, message, message.address, [], edit trail)
  trail
}

pub fn Trail.places(self) -> List<Place> {
  @endings.filter_map(ending => if ending is :landed(place) { place } else { none })
}

pub fn Trail.loops(self) -> List<List<Address>> { as_loops(@circles) }

// Circles that share an address are one loop. Each loop's addresses are sorted.
pub fn as_loops(circles: [List<Address>]) -> List<List<Address>> {
  var loops = List<List<Address>>()
  for circle in circles {
    touching = loops.filter(members => members.any(member => circle.has(member)))
    loops.retain(members => not touching.has(members))
    loops.push(Set.of(circle + touching.flat_map(members => members)).keys().sorted())
  }

  loops
}

// Each cause that it would be fair to name. If the message never came, that's any setting that kept
// it from an address where it would have had a new chance of getting to the caller.
pub fn Trail.causes(self, company: Company, caller: Address) -> List<Cause> {
  if @held_by is some(position) { return [:quarantined(position)] }
  if @fates.get(caller) is some(fate) { return [fate] }

  blocks = @in_the_way(company, caller)
  var causes = blocks.map(block => block.cause)
  if blocks.is_empty() or @is_not_in_group(company, caller) { causes.push(:left_out(@paths[0][0])) }
  causes
}

// It was sent to a group, never got to the caller, wasn't refused on its way to them, and met no
// rule toward them that matches it. A rule that it took to get as far as it did is such a one.
pub fn Trail.is_not_in_group(self, company: Company, caller: Address) -> Bool {
  unaided = @paths.filter(path => not takes_a_rule(company, path)).flat_map(path => path)
  @held_by is none
    and company.entries.get(@paths[0][0]) is some(:group(_))
    and not @fates.has(caller)
    and @in_the_way(company, caller)
      .all(block => block.intent == :not_meant and unaided.has(block.from))
}

fn takes_a_rule(company: Company, path: [Address]) -> Bool {
  for at in 1..path.size {
    if company.entries.get(path[at - 1]) is some(:mailbox(mailbox))
        and mailbox.forwarding?.to != path[at] {
      return true
    }
  }

  false
}

pub fn Trail.in_the_way(self, company: Company, caller: Address) -> List<Block> {
  been = @paths.flat_map(path => path)
  @blocks.filter(block => could_get(company, block.to, caller, been))
}

// Follows each copy by itself, until it lands or comes back to somewhere that it has been.
fn send(company: Company, message: Message, to: Address, been: List<Address>, edit trail: Trail) {
  if been.find(to) is some(at) {
    trail.circles.push(been[at..])
    return
  }

  path = been + [to]
  trail.paths.push(path)
  var onward = List<Address>()
  match company.entries.get(to) {
    some(:group(group)) => if group.accepts_outsiders or message.sender.ends_with("@in") {
      onward = copy group.members
    } else {
      trail.endings.push(:refused(to))
      for member in group.members {
        trail.blocks.push(Block { cause: :refused(to), from: to, to: member, intent: :meant })
      }
    }
    some(:mailbox(mailbox)) => onward = open_mail(mailbox, to, message, edit trail)
    none =>
      trail.endings.push(if to.ends_with("@in") { :no_such_address(to) } else { :left_company(to) })
  }

  for next in onward { send(company, message, next, path, edit trail) }
}

// Gives the addresses that the mailbox sends the message on to.
fn open_mail(
  mailbox: Mailbox,
  owner: Address,
  message: Message,
  edit trail: Trail,
) -> List<Address> {
  var onward = List<Address>()
  if mailbox.forwarding is some(forwarding) {
    onward.push(forwarding.to)
    if not forwarding.keeps_copy {
      trail.fates[owner] = :forwarded(owner)
      for position, rule in mailbox.rules {
        trail.pass_over(rule, RuleId { mailbox: owner, position }, :forwarding, message)
      }

      return onward
    }
  }

  if why_junk(mailbox, message.sender, trail.marked_by) is some(why) {
    trail.fates[owner] = :junked(owner, why)
    trail.endings.push(:landed(Place { mailbox: owner, folder: "Junk" }))
    for position, rule in mailbox.rules {
      trail.pass_over(rule, RuleId { mailbox: owner, position }, :junk(why), message)
    }

    return onward
  }

  var folder: Text? = "Inbox", stopped_at: Size? = none
  trail.fates[owner] = :in_inbox
  for position, rule in mailbox.rules {
    id = RuleId { mailbox: owner, position }
    if stopped_at is not none or not applies(rule, message) {
      trail.pass_over(rule, id, stopped_at.map(stop => Skipper.stop_rule(stop)), message)
      continue
    }

    match rule.action {
      :move(name) => {
        folder = name
        trail.fates[owner] = if name == "Inbox" { :in_inbox } else { :filed(id) }
      }
      :forward(to) => onward.push(to)
      :redirect(to) => {
        onward.push(to)
        folder = none
        trail.fates[owner] = :redirected(id)
      }
    }

    if rule.stops { stopped_at = position }
  }

  if folder is some(name) {
    trail.endings.push(:landed(Place { mailbox: owner, folder: name }))
  }

  onward
}

// A rule didn't run. If it sends mail on, the rule itself is in the way unless it's on and matches,
// and so is whatever skipped it, unless it's off.
fn Trail.pass_over(edit self, rule: Rule, id: RuleId, skipper: Skipper?, message: Message) {
  (from, to, intent) = (id.mailbox, target_of(rule) else return, intent_of(rule, message))
  if intent != :meant { @blocks.push(Block { cause: :missed(id), from, to, intent }) }
  if rule.is_on and skipper is some(by) {
    @blocks.push(Block { cause: :skipped(id, by), from, to, intent })
  }
}

// It's junk if its sender is blocked, or if it's marked and its sender isn't safe.
fn why_junk(mailbox: Mailbox, sender: Address, marked_by: Size?) -> Junk? {
  if sender.ends_with("@in") { return none }

  var blocked_by: Party? = none, is_safe = false
  for is_address in [false, true] {
    // Addresses are read last, so that theirs beats a domain's entry.
    for party, standing in mailbox.lists {
      if (party is :address(_)) == is_address and names(party, sender) {
        is_safe = standing == :safe
        blocked_by = if is_safe { none } else { party }
      }
    }
  }

  if blocked_by is some(party) { return :blocked(party) }
  if marked_by is some(position) and not is_safe { :marked(position) } else { none }
}

fn names(party: Party, sender: Address) -> Bool {
  match party {
    :address(address) => sender == address
    :domain(domain) => sender.ends_with("@{domain}")
  }
}

fn applies(rule: Rule, message: Message) -> Bool { rule.is_on and meets(message, rule.conditions) }

fn meets(message: Message, conditions: [Condition]) -> Bool {
  not conditions.any(it => passes(message, it.test) == it.is_exception)
}

fn passes(message: Message, test: Test) -> Bool {
  match test {
    :from(sender) => message.sender == sender
    :from_domain(domain) => message.sender.ends_with("@{domain}")
    :sent_to(address) => message.address == address
    :subject_has(phrase) => message.subject.line.lower_ascii().contains(phrase)
    :has_attachments => message.attachments is :small | :large
    :has_large_attachments => message.attachments is :large
  }
}

// They're outside the company, and no rule or list names them or their domain.
pub fn is_stranger(company: Company, sender: Address) -> Bool {
  var conditions = company.filter.flat_map(rule => rule.conditions)
  for _, entry in company.entries {
    :mailbox(mailbox) = entry else continue
    if mailbox.lists.any((party, _) => names(party, sender)) { return false }
    conditions.append(mailbox.rules.flat_map(rule => rule.conditions))
  }

  for condition in conditions {
    if condition.test is :from(named) and named == sender { return false }
    if condition.test is :from_domain(named) and sender.ends_with("@{named}") { return false }
  }

  not sender.ends_with("@in")
}

// Some chain of settings, on or off, runs from one address to the other and keeps out of `avoided`.
pub fn could_get(company: Company, from: Address, to: Address, avoided: [Address] = []) -> Bool {
  if avoided.has(from) { return false }
  named: List<Address> = match company.entries.get(from) {
    some(:group(group)) => copy group.members
    some(:mailbox(mailbox)) => mailbox.rules.filter_map(rule => target_of(rule))
      + (mailbox.forwarding.map(it => [it.to].map(address => address)) else [])
    none => []
  }

  from == to or named.any(next => could_get(company, next, to, avoided + [from]))
}

fn target_of(rule: Rule) -> Address? {
  if rule.action is :forward(to) | :redirect(to) { to } else { none }
}

// The address at which a copy ends, unless that's in Quarantine.
pub fn last_address(ending: Ending) -> Address? {
  match ending {
    :landed(place) => place.mailbox
    :refused(address) | :left_company(address) | :no_such_address(address) => address
  }
}
