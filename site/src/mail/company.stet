// A company's settings: its groups, its mailboxes and its filter, and which addresses they link.
import json { Json }
import unicode
import ./filter { FilterRule }
import ./graph { Graph, has_link, upstream }
import ./junk { Lists, Party }
import ./message { Address, domain_of, parse_address }
import ./rules { Rule, RuleId }

pub data Group { name: Text, members: List<Address>, accepts_outsiders: Bool = true }

// Forwarding comes before the lists and the rules, which only see a copy that the mailbox keeps.
pub data Forwarding { to: Address, keeps_copy: Bool }

pub data Mailbox {
  name: Text,
  role: Text,
  forwarding: Forwarding? = none,
  rules: List<Rule> = [],
  lists: Lists = Map(),
}

pub fn Mailbox.runs_rules(self) -> Bool { @forwarding?.keeps_copy else true }

pub fn Mailbox.has_settings(self) -> Bool {
  @forwarding is not none or not @rules.is_empty() or not @lists.is_empty()
}

pub fn Mailbox.unlist(edit self, party: Party) { @lists.retain((other, _) => other != party) }

pub type Entry = group(Group) | mailbox(Mailbox)

// Someone who writes to the company from outside.
pub data Contact { name: Text, address: Address }

pub data Company {
  domain: Text,
  entries: Map<Address, Entry>,
  contacts: List<Contact>,
  filter: List<FilterRule> = [],
}

// Some setting names this address, if only in a rule that's turned off.
pub spec fn mentions(entry: Entry, to: Address) -> Bool {
  match entry {
    :group(group) => group.members.has(to)
    :mailbox(mailbox) => (mailbox.forwarding is some(forwarding) and forwarding.to == to)
      or any rule in mailbox.rules { rule.action.target() == to }
  }
}

pub fn Entry.targets(self) -> List<Address> {
  claim every to: Address { result.has(to) == mentions(self, to) }

  match self {
    :group(group) => group.members
    :mailbox(mailbox) => {
      var found = mailbox.rules.filter_map(rule => rule.action.target())
      if mailbox.forwarding is some(forwarding) { found.insert(0, forwarding.to) }
      found
    }
  }
}

// Every link that any message could take.
pub fn Company.wiring(self) -> Graph {
  claim every from: Address {
    every to: Address {
      has_link(result, from, to) == (@entries.get(from) is some(entry) and mentions(entry, to))
    }
  }

  var links = Graph()
  for address, entry in @entries { links[address] = entry.targets() }
  links
}

// The caller's own address, and each one whose mail could be passed on to it.
pub fn ways_to(company: Company, caller: Address) -> List<Address> {
  upstream(company.wiring(), [caller])
}

pub fn Company.mailbox(self, address: Address) -> edit Mailbox? {
  if edit @entries.get(address) is some(:mailbox(mailbox)) { mailbox } else { none }
}

pub fn Company.group(self, address: Address) -> edit Group? {
  if edit @entries.get(address) is some(:group(group)) { group } else { none }
}

pub fn Company.known_mailbox(self, address: Address) -> edit Mailbox {
  @mailbox(address) else panic("there's no such mailbox")
}

pub fn Company.known_group(self, address: Address) -> edit Group {
  @group(address) else panic("there's no such group")
}

pub fn has_rule(company: Company, id: RuleId) -> Bool {
  company.mailbox(id.mailbox) is some(mailbox) and id.position < mailbox.rules.size
}

pub fn rule_at(company: Company, id: RuleId) -> edit Rule {
  company.known_mailbox(id.mailbox).rules[id.position]
}

// Someone who isn't listed goes by their address.
pub fn Company.name_of(self, address: Address) -> Text {
  match @entries.get(address) {
    some(:group(group)) => group.name
    some(:mailbox(mailbox)) => mailbox.name
    none => @contacts.first_where(contact => contact.address == address)?.name else address
  }
}

pub fn Company.mailboxes(self) -> List<Address> {
  @entries.keys().filter(address => @mailbox(address) is not none)
}

pub fn Company.groups(self) -> List<Address> {
  @entries.keys().filter(address => @group(address) is not none)
}

// The senders who are listed by name.
pub fn Company.senders(self) -> List<Address> {
  claim every sender: Address {
    result.has(sender)
      == (@entries.get(sender) is some(:mailbox(_))
        or any contact in @contacts { contact.address == sender })
  }

  @contacts.map(contact => contact.address) + @mailboxes()
}

// The sender that was typed: any address, or the whole name of someone who's listed.
pub fn Company.parse_sender(self, typed: Str) -> Address? {
  name = unicode.trim(typed)
  parse_address(typed)
    else try @senders().first_where(sender => unicode.equals_no_case(@name_of(sender), name))
}

pub fn Company.is_inside(self, address: Address) -> Bool { domain_of(address) == @domain }

pub Group is Json
pub Forwarding is Json
pub Mailbox is Json
pub Entry is Json
