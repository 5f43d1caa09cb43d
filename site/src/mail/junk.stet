// A mailbox's blocked and safe senders, and what makes a message junk there.
import json { Json }
import unicode
import ./message { Address, Test, domain_of, parse_address }

pub const junk_folder = "Junk"

// Whom an entry names. A domain doesn't cover its subdomains.
pub type Party = address(Address) | domain(Text)

pub fn Party.text(self) -> Text {
  match self {
    :address(text) | :domain(text) => text
  }
}

// The test that mail from them passes.
pub fn Party.test(self) -> Test {
  match self {
    :address(address) => :from(address)
    :domain(domain) => :from_domain(domain)
  }
}

pub type EntryRefusal = unreadable | inside

// Reads an entry as someone typed it. A domain has a dot, and no @ or spaces.
pub fn parse_party(typed: Str, own_domain: Str) -> Party fails EntryRefusal {
  claim every sender: Address {
    if succeeds and result.test().admits(sender) { domain_of(sender) != own_domain }
  }

  if parse_address(typed) is some(address) {
    if domain_of(address) == own_domain { fail EntryRefusal.inside }
    return :address(address)
  }

  [word] = unicode.words(typed) else fail EntryRefusal.unreadable
  domain = unicode.fold_simple(word)
  if domain == own_domain { fail EntryRefusal.inside }
  if domain.has('@') or not domain.has('.') { fail EntryRefusal.unreadable }
  :domain(domain)
}

pub table Standing | label: Str {
  blocked          | "Blocked"
  safe             | "Safe"
}

// Both lists are in one map, so that nobody can be on both.
pub type Lists = Map<Party, Standing>

// Why a message is junk: a blocked entry, or the mark of the filter rule at this position.
pub type Junk = blocked(Party) | marked(position: Size)

// The entry names the sender, and no entry for their own address beats it.
pub spec fn speaks_for(lists: Lists, party: Party, sender: Address) -> Bool {
  lists.has(party) and match party {
    :address(address) => address == sender
    :domain(domain) => domain == domain_of(sender) and not lists.has(:address(sender))
  }
}

pub fn entry_for(lists: Lists, sender: Address) -> Party? {
  claim every party: Party { (result == party) == speaks_for(lists, party, sender) }

  if lists.has(:address(sender)) { return :address(sender) }
  domain = Party.domain(domain_of(sender))
  if lists.has(domain) { domain } else { none }
}

// What a mailbox's lists make of a message. `spared_by` is a safe entry without which it would have
// been junk.
pub data Judgment { junk: Junk? = none, spared_by: Party? = none }

// The entry that decided it, if one did.
pub fn Judgment.entry(self) -> Party? {
  if @junk is some(:blocked(party)) { party } else { @spared_by }
}

// The sender is outside the company. `mark` is the position of the filter rule that marked it.
pub fn judge(lists: Lists, sender: Address, mark: Size?) -> Judgment {
  party = entry_for(lists, sender) else return Judgment { junk: mark.map(at => Junk.marked(at)) }
  if lists[party] == :blocked { return Judgment { junk: :blocked(party) } }
  if makes_a_difference(lists, party, mark is not none) {
    Judgment { spared_by: party }
  } else {
    Judgment {}
  }
}

// A blocked entry always does, and a safe one if there's a mark or a blocked domain to overrule.
pub fn makes_a_difference(lists: Lists, party: Party, is_marked: Bool) -> Bool {
  is_marked
    or lists.get(party) == Standing.blocked
    or (party is :address(address) and lists.get(:domain(domain_of(address))) == Standing.blocked)
}

pub Party is Json
pub Standing is Json
pub Junk is Json
