// A company's groups and mailboxes, and what each does with a message.
import json { Json }
import unicode
import ./delivery { goes_round, is_delivery, passes_on }
import ./filter { FilterRule, is_first_match }
import ./graph { Graph, has_link }
import ./junk { Judgment, Junk, Lists, Party, judge, junk_folder, speaks_for }
import ./loops { are_apart, includes, is_circle, loops, no_address_is_left_out }
import ./message { Address, Message, Test, domain_of, parse_address }
import ./rules { Rule, Verdict, are_verdicts, decides, inbox, runs }

pub data Group { name: Text, members: List<Address>, accepts_outsiders: Bool = true }

// Forwarding comes before the lists and the rules, which only see a copy that the mailbox keeps.
pub data Forwarding { to: Address, keeps_copy: Bool }

pub data Mailbox {
  name: Text,
  role: Text,
  forwarding: Forwarding? = none,
  rules: List<Rule> = [],
  lists: Lists = Map(),
}

pub fn Mailbox.runs_rules(self) -> Bool { @forwarding?.keeps_copy else true }

pub fn Mailbox.has_settings(self) -> Bool {
  @forwarding is not none or not @rules.is_empty() or not @lists.is_empty()
}

pub fn Mailbox.unlist(edit self, party: Party) { @lists.retain((other, _) => other != party) }

pub type Entry = group(Group) | mailbox(Mailbox)

// Someone who writes to the company from outside.
pub data Contact { name: Text, address: Address }

pub data Company {
  domain: Text,
  entries: Map<Address, Entry>,
  contacts: List<Contact>,
  filter: List<FilterRule> = [],
}

// The message is from outside, and the filter rule at this position is the first that matches it.
pub spec fn catches(company: Company, position: Int, message: Message) -> Bool {
  domain_of(message.sender) != company.domain and is_first_match(company.filter, position, message)
}

pub spec fn is_quarantined(company: Company, message: Message) -> Bool {
  any at, rule in company.filter { catches(company, at, message) and rule.action == :quarantine }
}

// The position of the filter rule that decides what becomes of the message, if one does.
pub fn Company.catcher(self, message: Message) -> Size? {
  claim if result is some(at) { catches(self, at, message) }
  claim every at in 0..@filter.size {
    if catches(self, at, message) { result is some(found) and found == at }
  }

  if @is_inside(message.sender) { return none }
  @filter.find_where(rule => rule.matches(message))
}

pub fn Company.quarantines(self, message: Message) -> Bool {
  claim result == is_quarantined(self, message)

  @catcher(message) is some(at) and @filter[at].action == :quarantine
}

// The position of the filter rule that marks the message as junk, if one does.
pub fn Company.mark_on(self, message: Message) -> Size? {
  at = try @catcher(message)
  if @filter[at].action == :mark { at } else { none }
}

// A mailbox that keeps a copy takes it for junk, for this reason: its sender is blocked, or else
// it's marked and its sender isn't safe.
pub spec fn is_junk_for(company: Company, mailbox: Mailbox, message: Message, why: Junk) -> Bool {
  mailbox.runs_rules() and domain_of(message.sender) != company.domain and match why {
    :blocked(party) =>
      speaks_for(mailbox.lists, party, message.sender) and mailbox.lists[party] == :blocked
    :marked(at) => catches(company, at, message)
      and company.filter[at].action == :mark
      and every party: Party { not speaks_for(mailbox.lists, party, message.sender) }
  }
}

pub fn Company.judge(self, mailbox: Mailbox, message: Message) -> Judgment {
  claim every why: Junk {
    (result.junk == why) == is_junk_for(self, mailbox, message, why)
  }

  if not mailbox.runs_rules() or @is_inside(message.sender) { return Judgment {} }
  judge(mailbox.lists, message.sender, @mark_on(message))
}

// A message's visit to one address, and what happened to it there.
pub data Visit {
  address: Address,
  verdicts: List<Verdict> = [],
  folder: Text? = none,
  onward: List<Address> = [],
  is_refused: Bool = false,
  judgment: Judgment = Judgment {},
}

// The visit is what the settings at its address call for.
pub spec fn obeys_settings(company: Company, message: Message, visit: Visit) -> Bool {
  opaque

  match company.entries.get(visit.address) {
    some(:group(group)) => visit.folder is none
      and visit.verdicts.is_empty()
      and visit.is_refused
        == (not group.accepts_outsiders and domain_of(message.sender) != company.domain)
      and if visit.is_refused { visit.onward.is_empty() } else { visit.onward == group.members }
    some(:mailbox(mailbox)) => obeys_mailbox(company, mailbox, message, visit)
    none => visit == Visit { address: visit.address }
  }
}

pub spec fn obeys_mailbox(
  company: Company,
  mailbox: Mailbox,
  message: Message,
  visit: Visit,
) -> Bool {
  not visit.is_refused
    and (every why: Junk {
      (visit.judgment.junk == why) == is_junk_for(company, mailbox, message, why)
    })
    and is_sent_on(mailbox, message, visit)
    and if mailbox.forwarding is some(forwarding) and not forwarding.keeps_copy {
      visit.folder is none and visit.verdicts.is_empty()
    } else if visit.judgment.junk is not none {
      visit.folder == junk_folder and visit.verdicts.is_empty()
    } else {
      are_verdicts(mailbox.rules, message, visit.verdicts)
        and is_filed(mailbox.rules, message, visit.folder)
    }
}

// It goes to the forwarding address and wherever a rule that runs sends it, and nowhere else.
spec fn is_sent_on(mailbox: Mailbox, message: Message, visit: Visit) -> Bool {
  every to: Address {
    visit.onward.has(to)
      == ((mailbox.forwarding is some(forwarding) and forwarding.to == to)
        or (mailbox.runs_rules() and visit.judgment.junk is none and any at, rule in mailbox.rules {
          runs(mailbox.rules, at, message) and rule.action.target() == to
        }))
  }
}

// It's where the deciding rule put it, or in the Inbox if no rule moved or redirected it.
pub spec fn is_filed(listed: [Rule], message: Message, folder: Text?) -> Bool {
  (every at, rule in listed {
    if decides(listed, at, message) {
      if rule.action is :move(name) { folder == name } else { folder is none }
    }
  }) and (folder == inbox or any at in 0..listed.size { decides(listed, at, message) })
}

pub fn Company.handle(self, address: Address, message: Message) -> Visit {
  claim result.address == address and obeys_settings(self, message, result)
  claim every to in result.onward { @entries.get(address) is some(entry) and mentions(entry, to) }

  match @entries.get(address) {
    some(:group(group))
      if group.accepts_outsiders or message.passes(:from_domain(@domain)) => Visit {
        address,
        onward: group.members,
      }
    some(:group(_)) => Visit { address, is_refused: true }
    some(:mailbox(mailbox)) => receive(mailbox, address, message, @judge(mailbox, message))
    none => Visit { address }
  }
}

fn receive(mailbox: Mailbox, address: Address, message: Message, judgment: Judgment) -> Visit {
  var onward = List<Address>()
  if mailbox.forwarding is some(forwarding) { onward.push(forwarding.to) }
  if not mailbox.runs_rules() { return Visit { address, onward } }
  if judgment.junk is not none {
    return Visit { address, folder: junk_folder, onward, judgment }
  }

  verdicts = rules.run(mailbox.rules, message)
  onward.append(rules.targets(mailbox.rules, verdicts))
  Visit { address, folder: rules.final_folder(mailbox.rules, verdicts), verdicts, onward, judgment }
}

// Mail from inside isn't quarantined, and is handled as if there were no filter and no lists.
pub proof fn inside_mail_is_untouched(company: Company, address: Address, message: Message) {
  require domain_of(message.sender) == company.domain
  claim not is_quarantined(company, message)
  claim if company.handle(address, message) returns visit {
    visit.judgment == Judgment {}
      and if company.entries.get(address) is some(:mailbox(mailbox)) {
        if receive(
          Mailbox { ..mailbox, lists: Map() },
          address,
          message,
          Judgment {},
        ) returns plain {
          visit == plain
        }
      }
  }
}

// Some setting names this address, if only in a rule that's turned off.
pub spec fn mentions(entry: Entry, to: Address) -> Bool {
  match entry {
    :group(group) => group.members.has(to)
    :mailbox(mailbox) => (mailbox.forwarding is some(forwarding) and forwarding.to == to)
      or any rule in mailbox.rules { rule.action.target() == to }
  }
}

fn Entry.targets(self) -> List<Address> {
  claim every to: Address { result.has(to) == mentions(self, to) }

  match self {
    :group(group) => group.members
    :mailbox(mailbox) => {
      var found = mailbox.rules.filter_map(rule => rule.action.target())
      if mailbox.forwarding is some(forwarding) { found.insert(0, forwarding.to) }
      found
    }
  }
}

// Every link that any message could take.
pub fn Company.wiring(self) -> Graph {
  claim every from: Address {
    every to: Address {
      has_link(result, from, to) == (@entries.get(from) is some(entry) and mentions(entry, to))
    }
  }

  var links = Graph()
  for address, entry in @entries { links[address] = entry.targets() }
  links
}

// The loops among the settings that are in force. It takes no account of the rules' conditions, so
// there may be no message that goes all the way round.
pub fn Company.possible_loops(self) -> List<List<Address>> {
  claim are_apart(result)

  // No message can go round a circle that isn't inside one of them.
  claim every message: Message {
    every visits: List<Visit> {
      every circle: List<Address> {
        if is_delivery(self, message, visits) and goes_round(visits, circle) {
          any members in result { includes(members, circle) }
        }
      }
    }
  }

  var links = Graph()
  for address, entry in @entries { links[address] = entry.targets_in_force() }
  addresses = @entries.keys()
  found = loops(links, addresses)
  prove every from, entry in @entries {
    every to: Address {
      if is_in_force(entry, to) { has_link(links, from, to) }
    }
  }

  prove every message: Message {
    every visits: List<Visit> {
      every circle: List<Address> {
        if is_delivery(self, message, visits) and goes_round(visits, circle) {
          any members in found { includes(members, circle) }
        }
      }
    }
  } by {
    takes_links_in_force(self, message, visits)
    prove is_circle(links, circle)
    prove addresses.has(circle[0])
    no_address_is_left_out(links, addresses, circle)
  }

  found
}

// A setting that names this address is turned on, and isn't skipped by the mailbox's forwarding.
spec fn is_in_force(entry: Entry, to: Address) -> Bool {
  match entry {
    :group(group) => group.members.has(to)
    :mailbox(mailbox) => (mailbox.forwarding is some(forwarding) and forwarding.to == to)
      or (mailbox.runs_rules()
        and any rule in mailbox.rules { rule.is_on and rule.action.target() == to })
  }
}

fn Entry.targets_in_force(self) -> List<Address> {
  claim every to: Address { result.has(to) == is_in_force(self, to) }

  :mailbox(mailbox) = self else return @targets()
  in_force = mailbox.rules.filter(rule => mailbox.runs_rules() and rule.is_on)
  Entry.mailbox(Mailbox { ..mailbox, rules: in_force }).targets()
}

proof fn takes_links_in_force(company: Company, message: Message, visits: [Visit]) {
  require every visit in visits { obeys_settings(company, message, visit) }
  claim every from: Address {
    every to: Address {
      if passes_on(visits, from, to) {
        company.entries.get(from) is some(entry) and is_in_force(entry, to)
      }
    }
  }
}

pub fn Company.mailbox(self, address: Address) -> edit Mailbox? {
  if edit @entries.get(address) is some(:mailbox(mailbox)) { mailbox } else { none }
}

pub fn Company.group(self, address: Address) -> edit Group? {
  if edit @entries.get(address) is some(:group(group)) { group } else { none }
}

pub fn Company.known_mailbox(self, address: Address) -> edit Mailbox {
  @mailbox(address) else panic("there's no such mailbox")
}

pub fn Company.known_group(self, address: Address) -> edit Group {
  @group(address) else panic("there's no such group")
}

// Someone who isn't listed goes by their address.
pub fn Company.name_of(self, address: Address) -> Text {
  match @entries.get(address) {
    some(:group(group)) => group.name
    some(:mailbox(mailbox)) => mailbox.name
    none => @contacts.first_where(contact => contact.address == address)?.name else address
  }
}

pub fn Company.mailboxes(self) -> List<Address> {
  @entries.keys().filter(address => @mailbox(address) is not none)
}

pub fn Company.groups(self) -> List<Address> {
  @entries.keys().filter(address => @group(address) is not none)
}

// The senders who are listed by name.
pub fn Company.senders(self) -> List<Address> {
  claim every sender: Address {
    result.has(sender)
      == (@entries.get(sender) is some(:mailbox(_))
        or any contact in @contacts { contact.address == sender })
  }

  @contacts.map(contact => contact.address) + @mailboxes()
}

// The sender that was typed: any address, or the whole name of someone who's listed.
pub fn Company.parse_sender(self, typed: Str) -> Address? {
  name = unicode.trim(typed)
  parse_address(typed)
    else try @senders().first_where(sender => unicode.equals_no_case(@name_of(sender), name))
}

pub fn Company.is_inside(self, address: Address) -> Bool { domain_of(address) == @domain }

// They're outside, and no list or rule names them or their domain, not even a rule that's off.
pub spec fn Company.is_stranger(self, sender: Address) -> Bool {
  not @is_inside(sender)
    and not filter_names(@filter, sender)
    and every _, entry in @entries { not entry.names(sender) }
}

spec fn filter_names(filter: [FilterRule], sender: Address) -> Bool {
  any rule in filter {
    any condition in rule.conditions { condition.test.admits(sender) }
  }
}

spec fn Entry.names(self, sender: Address) -> Bool {
  opaque

  self is :mailbox(mailbox)
    and ((any party, _ in mailbox.lists { party.test().admits(sender) })
      or any rule in mailbox.rules {
        any condition in rule.conditions { condition.test.admits(sender) }
      })
}

// The tests that pick out everyone who isn't a stranger.
pub fn Company.sender_tests(self) -> List<Test> {
  claim every sender: Address {
    @is_stranger(sender) == every test in result { not test.admits(sender) }
  }

  (@filter_tests() + @mailbox_tests()).filter(test => test.detail() == :sender)
    + [:from_domain(@domain)]
}

fn Company.filter_tests(self) -> List<Test> {
  claim every sender: Address {
    filter_names(@filter, sender) == any test in result { test.admits(sender) }
  }

  @filter.flat_map(rule => rule.conditions.map(condition => condition.test))
}

fn Company.mailbox_tests(self) -> List<Test> {
  claim every sender: Address {
    (any _, entry in @entries { entry.names(sender) }) == any test in result { test.admits(sender) }
  }

  @entries.values().flat_map(entry => entry.tests())
}

fn Entry.tests(self) -> List<Test> {
  claim every test: Test {
    result.has(test)
      == (self is :mailbox(mailbox)
        and ((any party, _ in mailbox.lists { party.test() == test }) or any rule in mailbox.rules {
          any condition in rule.conditions { condition.test == test }
        }))
  }

  claim every sender: Address {
    @names(sender) == any test in result { test.admits(sender) }
  }

  :mailbox(mailbox) = self else return []
  mailbox.lists.keys().map(party => party.test())
    + mailbox.rules.flat_map(rule => rule.conditions.map(condition => condition.test))
}

pub Group is Json
pub Forwarding is Json
pub Mailbox is Json
pub Entry is Json
