// Forwarding loops.
import ./graph { Graph, downstream, has_link, leads_to }
import ./message { Address }

// Mail that leaves this address comes back to it.
pub spec fn comes_back(graph: Graph, address: Address) -> Bool {
  any next: Address {
    has_link(graph, address, next) and leads_to(graph, next, address)
  }
}

// The addresses that lead to this one, and that it leads to. Circles that share an address count as
// one loop, since breaking just one of them leaves the mail going round.
pub spec fn is_loop_of(graph: Graph, address: Address, members: [Address]) -> Bool {
  every other: Address {
    members.has(other) == (leads_to(graph, address, other) and leads_to(graph, other, address))
  }
}

fn loop_through(graph: Graph, address: Address) -> List<Address>? {
  claim (result is not none) == comes_back(graph, address)
  claim if result is some(members) { is_loop_of(graph, address, members) }

  ahead = downstream(graph, address)
  var members = List<Address>()
  for at, other in ahead {
    invariant every one: Address {
      members.has(one) == (ahead[..at].has(one) and leads_to(graph, one, address))
    }

    if downstream(graph, other).has(address) { members.push(other) }
  }

  if members.any(next => has_link(graph, address, next)) { members } else { none }
}

// The loops that any of these addresses is part of, each listed once.
pub fn loops(graph: Graph, addresses: [Address]) -> List<List<Address>> {
  claim every address in addresses {
    if comes_back(graph, address) {
      any members in result { members.has(address) }
    }
  }

  claim every members in result {
    any address in addresses {
      comes_back(graph, address) and is_loop_of(graph, address, members)
    }
  }

  var found = List<List<Address>>()
  for address in addresses {
    if found.any(members => members.has(address)) { continue }
    if loop_through(graph, address) is some(members) { found.push(members) }
  }

  found
}

// No two of the loops share an address.
pub spec fn are_apart(listed: [List<Address>]) -> Bool {
  every address: Address { listed.count(members => members.has(address)) <= 1 }
}

// Each address has a link to the next, and the last has one to the first.
pub spec fn is_circle(graph: Graph, circle: [Address]) -> Bool {
  circle.size > 0
    and has_link(graph, circle[circle.size - 1], circle[0])
    and every at in 1..circle.size { has_link(graph, circle[at - 1], circle[at]) }
}

// However mail goes round, one of the reported loops names every address that it passes.
pub proof fn no_address_is_left_out(graph: Graph, addresses: [Address], circle: [Address]) {
  require is_circle(graph, circle) and addresses.has(circle[0])
  claim any members in loops(graph, addresses) {
    every address in circle { members.has(address) }
  }

  // The first address leads to each of the others, and counting backward, each leads to it.
  last = circle.size - 1
  prove every at in 0..circle.size { leads_to(graph, circle[0], circle[at]) }
  prove every back in 0..circle.size { leads_to(graph, circle[last - back], circle[0]) }

  prove every members in loops(graph, addresses) {
    if members.has(circle[0]) {
      every address in circle { members.has(address) }
    }
  } by {
    takes_in_the_circle(graph, addresses, members, circle)
  }
}

// A loop that has one address of a circle has them all, since leading to an address is transitive.
proof fn takes_in_the_circle(
  graph: Graph,
  addresses: [Address],
  members: [Address],
  circle: [Address],
) {
  require circle.size > 0 and members.has(circle[0])
  require every address in circle {
    leads_to(graph, circle[0], address) and leads_to(graph, address, circle[0])
  }

  require any center in addresses { is_loop_of(graph, center, members) }
  claim every address in circle { members.has(address) }
}
