// The journey of one message through a company.
import json { Json }
import ./company { Company, Stop, is_quarantined }
import ./graph { Graph, has_link, leads_to }
import ./loops { includes, no_address_is_left_out }
import ./message { Address, Message }

// A quarantined message makes no stops. Any other's are at the address that was written to,
// wherever a stop passes the message on, and nowhere else.
pub spec fn is_delivery(company: Company, message: Message, stops: [Stop]) -> Bool {
  if is_quarantined(company, message) {
    stops.is_empty()
  } else {
    is_under_way(company, message, stops) and every stop in stops {
      every to in stop.onward { visits(stops, to) }
    }
  }
}

spec fn is_under_way(company: Company, message: Message, stops: [Stop]) -> Bool {
  stops.size > 0
    and stops[0].address == message.address
    and (every stop in stops { is_handled(company, message, stop) })
    and every at in 1..stops.size {
      any earlier in 0..at { stops[earlier].onward.has(stops[at].address) }
    }
}

pub spec fn is_handled(company: Company, message: Message, stop: Stop) -> Bool {
  company.handle(stop.address, message) returns _ and stop == company.handle(stop.address, message)
}

pub fn visits(stops: [Stop], address: Address) -> Bool {
  stops.any(stop => stop.address == address)
}

// An address handles a message once, and drops any copy that comes to it again. That's what ends a
// loop.
pub fn deliver(company: Company, message: Message) -> List<Stop> {
  claim is_delivery(company, message, result)

  if company.quarantines(message) { return [] }

  var stops: List<Stop> = [company.handle(message.address, message)]
  var done: Size = 0
  while done < stops.size {
    // Each stop so far is a true one, which an earlier stop led to.
    invariant done <= stops.size and is_under_way(company, message, stops)

    // Whatever the first `done` stops pass the message on to has been visited.
    invariant every at in 0..done {
      every to in stops[at].onward { visits(stops, to) }
    }

    spec before = stops
    onward = copy stops[done].onward
    for at, to in onward {
      invariant before.is_prefix_of(stops) and is_under_way(company, message, stops)
      invariant every earlier in 0..at { visits(stops, onward[earlier]) }

      if not visits(stops, to) { stops.push(company.handle(to, message)) }
    }

    done += 1
  }

  stops
}

// A folder in someone's mailbox, or Quarantine, which is in nobody's.
pub data Place { mailbox: Address?, folder: Text }

pub const quarantine = Place { mailbox: none, folder: "Quarantine" }

// Where a copy of a message ends up.
pub type Ending =
  | landed(Place)
  | refused(group: Address)
  | left_company(to: Address)
  | no_such_address(Address)

// A copy ends this way at one of the stops.
pub spec fn has_ending(company: Company, stops: [Stop], ending: Ending) -> Bool {
  match ending {
    :landed(place) => lands_in(stops, place)
    :refused(group) => any stop in stops {
      stop.address == group and stop.is_refused and stop.folder is none
    }
    :left_company(to) => is_dead_letter(company, stops, to) and not company.is_inside(to)
    :no_such_address(to) => is_dead_letter(company, stops, to) and company.is_inside(to)
  }
}

// A copy was passed to this address, which is neither a group nor a mailbox.
spec fn is_dead_letter(company: Company, stops: [Stop], address: Address) -> Bool {
  not company.entries.has(address) and any stop in stops {
    stop.address == address and not stop.is_refused and stop.folder is none
  }
}

pub fn endings(company: Company, stops: [Stop]) -> List<Ending> {
  claim every one: Ending { result.has(one) == has_ending(company, stops, one) }

  if stops.is_empty() { return [:landed(quarantine)] }
  stops.filter_map(stop => ending(company, stop))
}

pub fn ending(company: Company, stop: Stop) -> Ending? {
  if stop.folder is some(folder) { return :landed(Place { mailbox: stop.address, folder }) }
  if stop.is_refused { return :refused(stop.address) }
  if company.entries.has(stop.address) { return none }
  if company.is_inside(stop.address) {
    :no_such_address(stop.address)
  } else {
    :left_company(stop.address)
  }
}

pub fn lands_in(stops: [Stop], place: Place) -> Bool {
  if stops.is_empty() { return place == quarantine }
  stops.any(stop => stop.address == place.mailbox and stop.folder == place.folder)
}

// A quarantined message is in Quarantine and nowhere else, whatever any mailbox's settings say, and
// no other message is there.
pub proof fn quarantine_is_the_only_ending(company: Company, message: Message, stops: List<Stop>) {
  require is_delivery(company, message, stops)
  claim lands_in(stops, quarantine) == is_quarantined(company, message)
  claim every one: Ending {
    if is_quarantined(company, message) and has_ending(company, stops, one) {
      one == :landed(quarantine)
    }
  }
}

// The links that the message took.
pub fn route(stops: [Stop]) -> Graph {
  claim every from: Address {
    every to: Address {
      has_link(result, from, to)
        == any stop in stops { stop.address == from and stop.onward.has(to) }
    }
  }

  var links = Graph()
  for at, stop in stops {
    invariant every from: Address {
      every to: Address {
        has_link(links, from, to)
          == any done in 0..at { stops[done].address == from and stops[done].onward.has(to) }
      }
    }

    links.get_or_insert(stop.address, []).extend(stop.onward)
  }

  links
}

pub spec fn passes_on(stops: [Stop], from: Address, to: Address) -> Bool {
  any stop in stops { stop.address == from and stop.onward.has(to) }
}

// Each address passed the message to the next, and the last passed it to the first.
pub spec fn goes_round(stops: [Stop], circle: [Address]) -> Bool {
  circle.size > 0
    and passes_on(stops, circle[circle.size - 1], circle[0])
    and every at in 1..circle.size { passes_on(stops, circle[at - 1], circle[at]) }
}

// The message got from one address to the other, in any number of steps.
pub spec fn gets_to(stops: [Stop], from: Address, to: Address) -> Bool {
  every closed: List<Address> {
    if closed.has(from) and stays_within(stops, closed) { closed.has(to) }
  }
}

spec fn stays_within(stops: [Stop], addresses: [Address]) -> Bool {
  every stop in stops {
    every to in stop.onward {
      if addresses.has(stop.address) { addresses.has(to) }
    }
  }
}

// The message was passed among these addresses, and got from each of them to every other.
pub spec fn is_loop_in(stops: [Stop], members: [Address]) -> Bool {
  (any from in members {
    any to in members { passes_on(stops, from, to) }
  })
    and every from in members {
      every to in members { gets_to(stops, from, to) }
    }
}

// However the message goes round, one of the loops names every address that it passes.
pub spec fn has_every_circle(stops: [Stop], listed: [List<Address>]) -> Bool {
  every circle: List<Address> {
    if goes_round(stops, circle) {
      any members in listed { includes(members, circle) }
    }
  }
}

pub spec fn are_loops_in(stops: [Stop], listed: [List<Address>]) -> Bool {
  has_every_circle(stops, listed) and every members in listed { is_loop_in(stops, members) }
}

pub fn loops_in(stops: [Stop]) -> List<List<Address>> {
  claim are_loops_in(stops, result)

  (links, addresses) = (route(stops), stops.map(stop => stop.address))
  found = loops.loops(links, addresses)
  prove every circle: List<Address> {
    if goes_round(stops, circle) {
      any members in found { includes(members, circle) }
    }
  } by {
    no_address_is_left_out(links, addresses, circle)
  }

  prove every from: Address {
    every to: Address {
      if leads_to(links, from, to) { gets_to(stops, from, to) }
    }
  }

  prove every members in found {
    any from in members {
      any to in members { has_link(links, from, to) }
    }
  }

  prove every members in found {
    every from in members {
      every to in members { leads_to(links, from, to) }
    }
  }

  found
}

pub Place is Json
