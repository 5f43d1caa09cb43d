// Forwarding loops.
import ./graph { Graph, downstream, has_link, leads_to }
import ./message { Address }

// Mail that leaves this address comes back to it.
pub spec fn comes_back(graph: Graph, address: Address) -> Bool {
  any next: Address {
    has_link(graph, address, next) and leads_to(graph, next, address)
  }
}

// The addresses that lead to this one, and that it leads to. Circles that share an address count as
// one loop, since breaking just one of them leaves the mail going round.
pub spec fn is_loop_of(graph: Graph, address: Address, members: [Address]) -> Bool {
  every other: Address {
    members.has(other) == (leads_to(graph, address, other) and leads_to(graph, other, address))
  }
}

fn loop_through(graph: Graph, address: Address) -> List<Address>? {
  claim (result is not none) == comes_back(graph, address)
  claim if result is some(members) { is_loop_of(graph, address, members) }

  ahead = downstream(graph, address)
  var members = List<Address>()
  for at, other in ahead {
    invariant every one: Address {
      members.has(one) == (ahead[..at].has(one) and leads_to(graph, one, address))
    }

    if downstream(graph, other).has(address) { members.push(other) }
  }

  if members.any(next => has_link(graph, address, next)) { members } else { none }
}

// The loops that any of these addresses is part of, each listed once.
pub fn loops(graph: Graph, addresses: [Address]) -> List<List<Address>> {
  claim every address in addresses {
    if comes_back(graph, address) {
      any members in result { members.has(address) }
    }
  }

  claim every members in result {
    any address in addresses {
      comes_back(graph, address) and is_loop_of(graph, address, members)
    }
  }

  claim are_apart(result)

  var found = List<List<Address>>()
  for address in addresses {
    if found.any(members => members.has(address)) { continue }
    if loop_through(graph, address) is some(members) { found.push(members) }
  }

  found
}

pub fn includes(members: [Address], circle: [Address]) -> Bool {
  circle.all(address => members.has(address))
}

// No two of the loops share an address.
pub spec fn are_apart(listed: [List<Address>]) -> Bool {
  every address: Address { listed.count(members => members.has(address)) <= 1 }
}

// Each loop is wholly among these addresses, or has none of them.
spec fn splits_none(side: [Address], listed: [List<Address>]) -> Bool {
  every members in listed { not is_split(side, members) }
}

pub spec fn is_split(side: [Address], members: [Address]) -> Bool {
  (any address in members { side.has(address) })
    and any address in members { not side.has(address) }
}

pub fn is_listed(listed: [List<Address>], address: Address) -> Bool {
  listed.any(members => members.has(address))
}

// Makes one loop of any that share an address. Loops and addresses stay in the order that they're
// first met.
pub fn joined(parts: [List<Address>]) -> List<List<Address>> {
  claim are_apart(result)
  claim every part in parts {
    any members in result { includes(members, part) }
  }

  claim every address: Address { is_listed(result, address) == is_listed(parts, address) }

  // Nothing else is joined.
  claim every side: List<Address> {
    if splits_none(side, parts) { splits_none(side, result) }
  }

  var found = List<List<Address>>()
  for at, part in parts {
    invariant every done in parts[..at] {
      any members in found { includes(members, done) }
    }

    join(edit found, part)
  }

  found
}

fn join(edit found: List<List<Address>>, part: [Address]) {
  claim if are_apart(old found) { are_apart(found) }
  claim any members in found { includes(members, part) }
  claim every was in old found {
    any members in found { includes(members, was) }
  }

  claim every address: Address {
    is_listed(found, address) == (is_listed(old found, address) or part.has(address))
  }

  claim every side: List<Address> {
    if splits_none(side, old found) and not is_split(side, part) { splits_none(side, found) }
  }

  spec before = found
  whole = with_all_it_touches(part, found)
  at = found.find_where(members => touches(members, part)) else found.size
  found.retain(members => not touches(members, part))
  prove every address: Address {
    if are_apart(before) {
      found.count(members => members.has(address)) + Int(whole.has(address)) <= 1
    }
  } by {
    each_loop_is_kept_or_taken_in(before, part, address)
  }

  found.insert(at, whole)
  prove includes(found[at], part)
}

proof fn each_loop_is_kept_or_taken_in(listed: [List<Address>], part: [Address], address: Address) {
  claim listed.filter(members => not touches(members, part)).count(members => members.has(address))
      + listed.count(members => touches(members, part) and members.has(address))
    == listed.count(members => members.has(address))
}

fn with_all_it_touches(part: [Address], listed: [List<Address>]) -> List<Address> {
  claim every address: Address {
    result.has(address)
      == (part.has(address)
        or any members in listed { touches(members, part) and members.has(address) })
  }

  met = listed.filter(members => touches(members, part)).flat_map(members => members)
  met + part.filter(address => not met.has(address))
}

fn touches(members: [Address], others: [Address]) -> Bool {
  members.any(address => others.has(address))
}

// Each address has a link to the next, and the last has one to the first.
pub spec fn is_circle(graph: Graph, circle: [Address]) -> Bool {
  circle.size > 0
    and has_link(graph, circle[circle.size - 1], circle[0])
    and every at in 1..circle.size { has_link(graph, circle[at - 1], circle[at]) }
}

// However mail goes round, one of the reported loops names every address that it passes.
pub proof fn no_address_is_left_out(graph: Graph, addresses: [Address], circle: [Address]) {
  require is_circle(graph, circle) and addresses.has(circle[0])
  claim any members in loops(graph, addresses) {
    every address in circle { members.has(address) }
  }

  // The first address leads to each of the others, and counting backward, each leads to it.
  last = circle.size - 1
  prove every at in 0..circle.size { leads_to(graph, circle[0], circle[at]) }
  prove every back in 0..circle.size { leads_to(graph, circle[last - back], circle[0]) }

  prove every members in loops(graph, addresses) {
    if members.has(circle[0]) {
      every address in circle { members.has(address) }
    }
  } by {
    takes_in_the_circle(graph, addresses, members, circle)
  }
}

// A loop that has one address of a circle has them all, since leading to an address is transitive.
proof fn takes_in_the_circle(
  graph: Graph,
  addresses: [Address],
  members: [Address],
  circle: [Address],
) {
  require circle.size > 0 and members.has(circle[0])
  require every address in circle {
    leads_to(graph, circle[0], address) and leads_to(graph, address, circle[0])
  }

  require any center in addresses { is_loop_of(graph, center, members) }
  claim every address in circle { members.has(address) }
}
