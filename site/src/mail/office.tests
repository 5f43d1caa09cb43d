// Short ways to write a small company and its mail, for tests.
import ./company { Company, Contact, Entry, Forwarding, Group, Mailbox }
import ./delivery { Ending, Place }
import ./filter { FilterAction, FilterRule }
import ./junk { Lists, Party }
import ./message { Address, Attachments, Message, Test }
import ./rules { Action, Condition, Rule, RuleId }
import ./subject { Subject }

pub fn office(entries: [(Address, Entry)], filter: List<FilterRule> = []) -> Company {
  Company {
    filter,
    domain: "in",
    entries: Map.of(entries, entry => entry),
    contacts: ["xi@out", "yan@out", "zoe@far"].map(address => Contact { name: address, address }),
  }
}

pub fn group(members: List<Address>, accepts_outsiders: Bool = true) -> Entry {
  :group(Group { name: "A group", members, accepts_outsiders })
}

pub fn mailbox(rules: List<Rule> = [], lists: Lists = Map()) -> Entry {
  :mailbox(Mailbox { name: "Someone", role: "", rules, lists })
}

pub fn party(text: Str) -> Party {
  if text.has('@') { :address(text) } else { :domain(text) }
}

pub fn lists_of(blocked: [Str] = [], safe: [Str] = []) -> Lists {
  var lists = Lists()
  for text in blocked { lists[party(text)] = :blocked }
  for text in safe { lists[party(text)] = :safe }
  lists
}

pub fn away(to: Address, keeps_copy: Bool = false, rules: List<Rule> = []) -> Entry {
  :mailbox(Mailbox { name: "Someone", role: "", forwarding: Forwarding { to, keeps_copy }, rules })
}

pub fn rule(tests: [Test], action: Action, stops: Bool = false) -> Rule {
  Rule { name: "A rule", conditions: tests.map(test => Condition { test }), action, stops }
}

// Each of these rules looks for a phrase of its own, "<7>", and moves the message to its "F7". So
// each doubles the ways that an unknown subject could go.
pub fn phrase_rules(count: Size) -> List<Rule> {
  List.filled_by(count, n => rule([:subject_has("<{n}>")], :move("F{n}")))
}

pub fn rule_id(owner: Address, position: Size) -> RuleId { RuleId { mailbox: owner, position } }

pub fn filter_rule(tests: [Test], action: FilterAction) -> FilterRule {
  FilterRule { name: "A filter rule", conditions: tests.map(test => Condition { test }), action }
}

pub fn mail(
  address: Address,
  sender: Address = "xi@out",
  subject: Str = "Hello",
  attachments: Attachments = :nothing,
) -> Message {
  Message { sender, address, subject: Subject(subject), attachments }
}

pub fn landed(owner: Address, folder: Str) -> Ending { :landed(Place { mailbox: owner, folder }) }
