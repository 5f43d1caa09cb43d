// Finds the loops in one message's delivery, and those in a company's settings.
import ../mail/company { Company, Entry, Mailbox }
import ../mail/delivery { is_delivery, route }
import ../mail/graph { Graph, downstream, has_link, leads_to }
import ../mail/handling { Visit, obeys_settings }
import ../mail/message { Address, Message }
import ./circles { are_apart, are_loops_in, gets_to, goes_round, passes_on, some_loop_includes }

pub fn loops_in(visits: [Visit]) -> List<List<Address>> {
  claim are_loops_in(visits, result)

  (links, addresses) = (route(visits), visits.map(visit => visit.address))
  found = loops(links, addresses)
  prove every circle: List<Address> {
    if goes_round(visits, circle) { some_loop_includes(found, circle) }
  } by {
    no_address_is_left_out(links, addresses, circle)
  }

  prove every from: Address {
    every to: Address {
      if leads_to(links, from, to) { gets_to(visits, from, to) }
    }
  }

  prove every members in found {
    any from in members {
      any to in members { has_link(links, from, to) }
    }
  }

  prove every members in found {
    every from in members {
      every to in members { leads_to(links, from, to) }
    }
  }

  found
}

// The loops among the settings that are in force. It takes no account of the rules' conditions, so
// there may be no message that goes all the way round.
pub fn possible_loops(company: Company) -> List<List<Address>> {
  claim are_apart(result)

  // No message can go round a circle that isn't inside one of them.
  claim every message: Message {
    every visits: List<Visit> {
      every circle: List<Address> {
        if is_delivery(company, message, visits) and goes_round(visits, circle) {
          some_loop_includes(result, circle)
        }
      }
    }
  }

  var links = Graph()
  for address, entry in company.entries { links[address] = targets_in_force(entry) }
  addresses = company.entries.keys()
  found = loops(links, addresses)
  prove every from, entry in company.entries {
    every to: Address {
      if is_in_force(entry, to) { has_link(links, from, to) }
    }
  }

  prove every message: Message {
    every visits: List<Visit> {
      every circle: List<Address> {
        if is_delivery(company, message, visits) and goes_round(visits, circle) {
          some_loop_includes(found, circle)
        }
      }
    }
  } by {
    takes_links_in_force(company, message, visits)
    prove is_circle(links, circle)
    prove addresses.has(circle[0])
    no_address_is_left_out(links, addresses, circle)
  }

  found
}

// A setting that names this address is turned on, and isn't skipped by the mailbox's forwarding.
spec fn is_in_force(entry: Entry, to: Address) -> Bool {
  match entry {
    :group(group) => group.members.has(to)
    :mailbox(mailbox) => (mailbox.forwarding is some(forwarding) and forwarding.to == to)
      or (mailbox.runs_rules()
        and any rule in mailbox.rules { rule.is_on and rule.action.target() == to })
  }
}

fn targets_in_force(entry: Entry) -> List<Address> {
  claim every to: Address { result.has(to) == is_in_force(entry, to) }

  :mailbox(mailbox) = entry else return entry.targets()
  in_force = mailbox.rules.filter(rule => mailbox.runs_rules() and rule.is_on)
  Entry.mailbox(Mailbox { ..mailbox, rules: in_force }).targets()
}

proof fn takes_links_in_force(company: Company, message: Message, visits: [Visit]) {
  require every visit in visits { obeys_settings(company, message, visit) }
  claim every from: Address {
    every to: Address {
      if passes_on(visits, from, to) {
        company.entries.get(from) is some(entry) and is_in_force(entry, to)
      }
    }
  }
}

// Mail that leaves this address comes back to it.
spec fn comes_back(graph: Graph, address: Address) -> Bool {
  any next: Address {
    has_link(graph, address, next) and leads_to(graph, next, address)
  }
}

// The addresses that lead to this one, and that it leads to. Circles that share an address count as
// one loop, since breaking just one of them leaves the mail going round.
spec fn is_loop_of(graph: Graph, address: Address, members: [Address]) -> Bool {
  every other: Address {
    members.has(other) == (leads_to(graph, address, other) and leads_to(graph, other, address))
  }
}

fn loop_through(graph: Graph, address: Address) -> List<Address>? {
  claim (result is not none) == comes_back(graph, address)
  claim if result is some(members) { is_loop_of(graph, address, members) }

  ahead = downstream(graph, address)
  var members = List<Address>()
  for at, other in ahead {
    invariant every one: Address {
      members.has(one) == (ahead[..at].has(one) and leads_to(graph, one, address))
    }

    if downstream(graph, other).has(address) { members.push(other) }
  }

  if members.any(next => has_link(graph, address, next)) { members } else { none }
}

// The loops that any of these addresses is part of, each listed once.
fn loops(graph: Graph, addresses: [Address]) -> List<List<Address>> {
  claim every address in addresses {
    if comes_back(graph, address) {
      any members in result { members.has(address) }
    }
  }

  claim every members in result {
    any address in addresses {
      comes_back(graph, address) and is_loop_of(graph, address, members)
    }
  }

  claim are_apart(result)

  var found = List<List<Address>>()
  for address in addresses {
    if found.any(members => members.has(address)) { continue }
    if loop_through(graph, address) is some(members) { found.push(members) }
  }

  found
}

// Each address has a link to the next, and the last has one to the first.
spec fn is_circle(graph: Graph, circle: [Address]) -> Bool {
  circle.size > 0
    and has_link(graph, circle[circle.size - 1], circle[0])
    and every at in 1..circle.size { has_link(graph, circle[at - 1], circle[at]) }
}

// However mail goes round, one of the reported loops names every address that it passes.
pub proof fn no_address_is_left_out(graph: Graph, addresses: [Address], circle: [Address]) {
  require is_circle(graph, circle) and addresses.has(circle[0])
  claim some_loop_includes(loops(graph, addresses), circle)

  // The first address leads to each of the others, and counting backward, each leads to it.
  last = circle.size - 1
  prove every at in 0..circle.size { leads_to(graph, circle[0], circle[at]) }
  prove every back in 0..circle.size { leads_to(graph, circle[last - back], circle[0]) }

  prove every members in loops(graph, addresses) {
    if members.has(circle[0]) {
      every address in circle { members.has(address) }
    }
  } by {
    takes_in_the_circle(graph, addresses, members, circle)
  }
}

// A loop that has one address of a circle has them all, since leading to an address is transitive.
proof fn takes_in_the_circle(
  graph: Graph,
  addresses: [Address],
  members: [Address],
  circle: [Address],
) {
  require circle.size > 0 and members.has(circle[0])
  require every address in circle {
    leads_to(graph, circle[0], address) and leads_to(graph, address, circle[0])
  }

  require any center in addresses { is_loop_of(graph, center, members) }
  claim every address in circle { members.has(address) }
}
