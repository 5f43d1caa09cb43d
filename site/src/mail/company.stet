// A company's settings: its groups, its mailboxes and its filter, and which addresses they link.
import json { Json }
import unicode
import ./delivery { goes_round, is_delivery, passes_on }
import ./filter { FilterRule }
import ./graph { Graph, has_link, upstream }
import ./handling { Visit, obeys_settings }
import ./junk { Lists, Party }
import ./loops { are_apart, includes, is_circle, loops, no_address_is_left_out }
import ./message { Address, Message, domain_of, parse_address }
import ./rules { Rule, RuleId }

pub data Group { name: Text, members: List<Address>, accepts_outsiders: Bool = true }

// Forwarding comes before the lists and the rules, which only see a copy that the mailbox keeps.
pub data Forwarding { to: Address, keeps_copy: Bool }

pub data Mailbox {
  name: Text,
  role: Text,
  forwarding: Forwarding? = none,
  rules: List<Rule> = [],
  lists: Lists = Map(),
}

pub fn Mailbox.runs_rules(self) -> Bool { @forwarding?.keeps_copy else true }

pub fn Mailbox.has_settings(self) -> Bool {
  @forwarding is not none or not @rules.is_empty() or not @lists.is_empty()
}

pub fn Mailbox.unlist(edit self, party: Party) { @lists.retain((other, _) => other != party) }

pub type Entry = group(Group) | mailbox(Mailbox)

// Someone who writes to the company from outside.
pub data Contact { name: Text, address: Address }

pub data Company {
  domain: Text,
  entries: Map<Address, Entry>,
  contacts: List<Contact>,
  filter: List<FilterRule> = [],
}

// Some setting names this address, if only in a rule that's turned off.
pub spec fn mentions(entry: Entry, to: Address) -> Bool {
  match entry {
    :group(group) => group.members.has(to)
    :mailbox(mailbox) => (mailbox.forwarding is some(forwarding) and forwarding.to == to)
      or any rule in mailbox.rules { rule.action.target() == to }
  }
}

fn Entry.targets(self) -> List<Address> {
  claim every to: Address { result.has(to) == mentions(self, to) }

  match self {
    :group(group) => group.members
    :mailbox(mailbox) => {
      var found = mailbox.rules.filter_map(rule => rule.action.target())
      if mailbox.forwarding is some(forwarding) { found.insert(0, forwarding.to) }
      found
    }
  }
}

// Every link that any message could take.
pub fn Company.wiring(self) -> Graph {
  claim every from: Address {
    every to: Address {
      has_link(result, from, to) == (@entries.get(from) is some(entry) and mentions(entry, to))
    }
  }

  var links = Graph()
  for address, entry in @entries { links[address] = entry.targets() }
  links
}

// The caller's own address, and each one whose mail could be passed on to it.
pub fn ways_to(company: Company, caller: Address) -> List<Address> {
  upstream(company.wiring(), [caller])
}

// The loops among the settings that are in force. It takes no account of the rules' conditions, so
// there may be no message that goes all the way round.
pub fn Company.possible_loops(self) -> List<List<Address>> {
  claim are_apart(result)

  // No message can go round a circle that isn't inside one of them.
  claim every message: Message {
    every visits: List<Visit> {
      every circle: List<Address> {
        if is_delivery(self, message, visits) and goes_round(visits, circle) {
          any members in result { includes(members, circle) }
        }
      }
    }
  }

  var links = Graph()
  for address, entry in @entries { links[address] = entry.targets_in_force() }
  addresses = @entries.keys()
  found = loops(links, addresses)
  prove every from, entry in @entries {
    every to: Address {
      if is_in_force(entry, to) { has_link(links, from, to) }
    }
  }

  prove every message: Message {
    every visits: List<Visit> {
      every circle: List<Address> {
        if is_delivery(self, message, visits) and goes_round(visits, circle) {
          any members in found { includes(members, circle) }
        }
      }
    }
  } by {
    takes_links_in_force(self, message, visits)
    prove is_circle(links, circle)
    prove addresses.has(circle[0])
    no_address_is_left_out(links, addresses, circle)
  }

  found
}

// A setting that names this address is turned on, and isn't skipped by the mailbox's forwarding.
spec fn is_in_force(entry: Entry, to: Address) -> Bool {
  match entry {
    :group(group) => group.members.has(to)
    :mailbox(mailbox) => (mailbox.forwarding is some(forwarding) and forwarding.to == to)
      or (mailbox.runs_rules()
        and any rule in mailbox.rules { rule.is_on and rule.action.target() == to })
  }
}

fn Entry.targets_in_force(self) -> List<Address> {
  claim every to: Address { result.has(to) == is_in_force(self, to) }

  :mailbox(mailbox) = self else return @targets()
  in_force = mailbox.rules.filter(rule => mailbox.runs_rules() and rule.is_on)
  Entry.mailbox(Mailbox { ..mailbox, rules: in_force }).targets()
}

proof fn takes_links_in_force(company: Company, message: Message, visits: [Visit]) {
  require every visit in visits { obeys_settings(company, message, visit) }
  claim every from: Address {
    every to: Address {
      if passes_on(visits, from, to) {
        company.entries.get(from) is some(entry) and is_in_force(entry, to)
      }
    }
  }
}

pub fn Company.mailbox(self, address: Address) -> edit Mailbox? {
  if edit @entries.get(address) is some(:mailbox(mailbox)) { mailbox } else { none }
}

pub fn Company.group(self, address: Address) -> edit Group? {
  if edit @entries.get(address) is some(:group(group)) { group } else { none }
}

pub fn Company.known_mailbox(self, address: Address) -> edit Mailbox {
  @mailbox(address) else panic("there's no such mailbox")
}

pub fn Company.known_group(self, address: Address) -> edit Group {
  @group(address) else panic("there's no such group")
}

pub fn has_rule(company: Company, id: RuleId) -> Bool {
  company.mailbox(id.mailbox) is some(mailbox) and id.position < mailbox.rules.size
}

pub fn rule_at(company: Company, id: RuleId) -> edit Rule {
  company.known_mailbox(id.mailbox).rules[id.position]
}

// Someone who isn't listed goes by their address.
pub fn Company.name_of(self, address: Address) -> Text {
  match @entries.get(address) {
    some(:group(group)) => group.name
    some(:mailbox(mailbox)) => mailbox.name
    none => @contacts.first_where(contact => contact.address == address)?.name else address
  }
}

pub fn Company.mailboxes(self) -> List<Address> {
  @entries.keys().filter(address => @mailbox(address) is not none)
}

pub fn Company.groups(self) -> List<Address> {
  @entries.keys().filter(address => @group(address) is not none)
}

// The senders who are listed by name.
pub fn Company.senders(self) -> List<Address> {
  claim every sender: Address {
    result.has(sender)
      == (@entries.get(sender) is some(:mailbox(_))
        or any contact in @contacts { contact.address == sender })
  }

  @contacts.map(contact => contact.address) + @mailboxes()
}

// The sender that was typed: any address, or the whole name of someone who's listed.
pub fn Company.parse_sender(self, typed: Str) -> Address? {
  name = unicode.trim(typed)
  parse_address(typed)
    else try @senders().first_where(sender => unicode.equals_no_case(@name_of(sender), name))
}

pub fn Company.is_inside(self, address: Address) -> Bool { domain_of(address) == @domain }

pub Group is Json
pub Forwarding is Json
pub Mailbox is Json
pub Entry is Json
