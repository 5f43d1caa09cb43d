// Which addresses lead to which.
import ./message { Address }

// The addresses that each one passes mail on to.
pub type Graph = Map<Address, List<Address>>

pub fn has_link(graph: Graph, from: Address, to: Address) -> Bool {
  graph.get(from) is some(onward) and onward.has(to)
}

// No link leads out of these addresses.
pub spec fn is_closed(graph: Graph, addresses: [Address]) -> Bool {
  every from in addresses {
    every to: Address {
      if has_link(graph, from, to) { addresses.has(to) }
    }
  }
}

// Each address is one of the starts, or has a link from an earlier one.
pub spec fn is_traced(graph: Graph, starts: [Address], addresses: [Address]) -> Bool {
  every at, address in addresses {
    starts.has(address) or any earlier in 0..at { has_link(graph, addresses[earlier], address) }
  }
}

// The starts and all that they lead to, nearest first.
pub fn reach(graph: Graph, starts: [Address]) -> List<Address> {
  claim every start in starts { result.has(start) }
  claim is_closed(graph, result)
  claim is_traced(graph, starts, result)

  var found = List<Address>()
  for start in starts {
    if not found.has(start) { found.push(start) }
  }

  var done: Size = 0
  while done < found.size {
    invariant every at in 0..done {
      every to: Address {
        if has_link(graph, found[at], to) { found.has(to) }
      }
    }

    spec before = found
    onward = graph.get(found[done]) else []
    for at, to in onward {
      invariant before.is_prefix_of(found) and is_traced(graph, starts, found)
      invariant every earlier in 0..at { found.has(onward[earlier]) }

      if not found.has(to) { found.push(to) }
    }

    done += 1
  }

  found
}

// No link leads into these addresses from any other.
pub spec fn has_no_way_in(graph: Graph, addresses: [Address]) -> Bool {
  every to in addresses {
    every from: Address {
      if has_link(graph, from, to) { addresses.has(from) }
    }
  }
}

// The ends, and all that lead to them.
pub fn upstream(graph: Graph, ends: [Address]) -> List<Address> {
  claim every end in ends { result.has(end) }
  claim has_no_way_in(graph, result)

  // It has nothing else.
  claim every from in result {
    ends.has(from) or any to in result { has_link(graph, from, to) }
  }

  claim every others: List<Address> {
    if has_no_way_in(graph, others) and every end in ends { others.has(end) } {
      every address in result { others.has(address) }
    }
  }

  back = reversed(graph)
  found = reach(back, ends)
  prove every others: List<Address> {
    if has_no_way_in(graph, others) and every end in ends { others.has(end) } {
      every address in found { others.has(address) }
    }
  } by {
    stays_inside(back, ends, found, others)
  }

  found
}

fn reversed(graph: Graph) -> Graph {
  claim every from: Address {
    every to: Address { has_link(result, to, from) == has_link(graph, from, to) }
  }

  var back = Graph()
  for from, onward in graph {
    invariant every done: Address {
      every to: Address {
        has_link(back, to, done) == (has_link(graph, done, to) and not _rest.has(done))
      }
    }

    spec before = back
    for at, to in onward {
      invariant every a: Address {
        every b: Address {
          has_link(back, a, b) == (has_link(before, a, b) or (b == from and onward[..at].has(a)))
        }
      }

      back.get_or_insert(to, []).push(from)
    }
  }

  back
}

// Mail gets from one address to the other: no closed set has the first without the second.
pub spec fn leads_to(graph: Graph, from: Address, to: Address) -> Bool {
  every closed: List<Address> {
    if is_closed(graph, closed) and closed.has(from) { closed.has(to) }
  }
}

proof fn stays_inside(graph: Graph, starts: [Address], traced: [Address], closed: [Address]) {
  require is_traced(graph, starts, traced) and is_closed(graph, closed)
  require every start in starts { closed.has(start) }
  claim every at in 0..traced.size { closed.has(traced[at]) }
}

// This address, and all that it leads to.
pub fn downstream(graph: Graph, from: Address) -> List<Address> {
  claim every to: Address { result.has(to) == leads_to(graph, from, to) }

  starts: List<Address> = [from]
  found = reach(graph, starts)
  prove every closed: List<Address> {
    if is_closed(graph, closed) and closed.has(from) {
      every to in found { closed.has(to) }
    }
  } by {
    stays_inside(graph, starts, found, closed)
  }

  found
}
