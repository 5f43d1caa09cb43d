// Small random companies and mail, for generated tests. Every company has "ada@in".
import random
import ./company { Company, Entry, Forwarding, Group, Mailbox }
import ./filter { FilterRule }
import ./junk { Lists }
import ./message { Address, Attachments, Message, Test }
import ./office { mail, office, party }
import ./rules { Action, Condition, Rule }

const people: List<Address> = ["ada@in", "bo@in", "cy@in"]
pub const addresses: List<Address> = ["ada@in", "bo@in", "cy@in", "all@in", "team@in"]

// There's one of each kind that the tests below can tell apart. Nobody at "away" is listed.
pub const senders: List<Address> = ["xi@out", "yan@out", "zoe@far", "bo@in", "uma@away", "vi@away"]
pub const subjects: List<Text> = ["Hi", "Sale", "Wholesale", "Bill", "Sale bill", "Wholesale bill"]

const tests: List<Test> = [
  :from("xi@out"), :from_domain("out"), :sent_to("all@in"), :subject_has("sale"),
  :subject_has("wholesale"), :subject_has("bill"), :has_attachments, :has_large_attachments,
  :from("uma@away"), :from_domain("away"),
]

const listable: List<Text> = ["xi@out", "out", "uma@away", "away"]

pub fn pick<T: Copy + Owned>(edit rng: random.Rng, items: [T]) -> T { items[rng.below(items.size)] }

// Now and then a setting sends mail out of the company, or to someone who has left it.
fn random_target(edit rng: random.Rng) -> Address {
  match rng.below(14) {
    0 => "ada@home"
    1 => "gone@in"
    else => pick(edit rng, addresses)
  }
}

fn random_conditions(edit rng: random.Rng) -> List<Condition> {
  var conditions = List<Condition>()
  for _ in 0..pick(edit rng, [0, 1, 1, 1, 2, 2]) {
    conditions.push(Condition { test: pick(edit rng, tests), is_exception: rng.below(4) == 0 })
  }

  conditions
}

fn random_filter_rule(edit rng: random.Rng) -> FilterRule {
  FilterRule {
    name: "A rule",
    conditions: random_conditions(edit rng),
    action: if rng.below(3) == 0 { :quarantine } else { :mark },
    is_on: rng.below(8) > 0,
  }
}

fn random_lists(edit rng: random.Rng) -> Lists {
  var lists = Lists()
  for _ in 0..pick(edit rng, [0, 0, 1, 2, 3]) {
    named = party(pick(edit rng, listable))
    lists[named] = if rng.below(2) == 0 { :blocked } else { :safe }
  }

  lists
}

fn random_rule(edit rng: random.Rng) -> Rule {
  conditions = random_conditions(edit rng)
  action: Action = match rng.below(5) {
    0 => :forward(random_target(edit rng))
    1 => :redirect(random_target(edit rng))
    else => :move(if rng.below(8) == 0 { "Inbox" } else { "Folder {rng.below(3)}" })
  }

  Rule { name: "A rule", conditions, action, stops: rng.below(3) == 0, is_on: rng.below(8) > 0 }
}

pub fn random_company(edit rng: random.Rng) -> Company {
  var entries = List<(Address, Entry)>()
  for address in people {
    var mailbox = Mailbox { name: address, role: "", lists: random_lists(edit rng) }
    for _ in 0..rng.below(4) { mailbox.rules.push(random_rule(edit rng)) }
    if rng.below(5) == 0 {
      mailbox.forwarding = Forwarding { to: random_target(edit rng), keeps_copy: rng.below(2) == 0 }
    }

    entries.push((address, :mailbox(mailbox)))
  }

  for address in addresses[people.size..] {
    members: List<Address> = [random_target(edit rng), random_target(edit rng)]
    entries.push(
      (address, :group(Group { name: address, members, accepts_outsiders: rng.below(3) > 0 }))
    )
  }

  var filter = List<FilterRule>()
  for _ in 0..pick(edit rng, [0, 0, 1, 2, 3]) { filter.push(random_filter_rule(edit rng)) }
  office(entries, filter)
}

pub fn random_mail(edit rng: random.Rng, ways: [Address]) -> Message {
  mail(
    pick(edit rng, ways),
    pick(edit rng, senders),
    pick(edit rng, subjects),
    pick(edit rng, Attachments.all),
  )
}
