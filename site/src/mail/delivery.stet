// The journey of one message through a company.
import json { Json }
import ./company { Company }
import ./filter { is_quarantined, quarantines }
import ./graph { Graph, has_link }
import ./handling { Visit, handle }
import ./message { Address, Message }

// A quarantined message makes no visits. Any other's are at the address that was written to,
// wherever a visit passes the message on, and nowhere else.
pub spec fn is_delivery(company: Company, message: Message, visits: [Visit]) -> Bool {
  if is_quarantined(company, message) {
    visits.is_empty()
  } else {
    is_under_way(company, message, visits) and every visit in visits {
      every to in visit.onward { has_visited(visits, to) }
    }
  }
}

spec fn is_under_way(company: Company, message: Message, visits: [Visit]) -> Bool {
  visits.size > 0
    and visits[0].address == message.address
    and (every visit in visits { is_handled(company, message, visit) })
    and every at in 1..visits.size {
      any earlier in 0..at { visits[earlier].onward.has(visits[at].address) }
    }
}

pub spec fn is_handled(company: Company, message: Message, visit: Visit) -> Bool {
  handle(company, visit.address, message) returns _
    and visit == handle(company, visit.address, message)
}

pub fn has_visited(visits: [Visit], address: Address) -> Bool {
  visits.any(visit => visit.address == address)
}

// The filter holds a message before it gets to any address, and every other message visits the one
// that it was sent to. So having made no visits stands for Quarantine.
pub fn ends_in_quarantine(visits: [Visit]) -> Bool {
  claim every company: Company {
    every message: Message {
      if is_delivery(company, message, visits) { result == is_quarantined(company, message) }
    }
  }

  visits.is_empty()
}

// An address handles a message once, and drops any copy that comes to it again. That's what ends a
// loop.
pub fn deliver(company: Company, message: Message) -> List<Visit> {
  claim is_delivery(company, message, result)

  if quarantines(company, message) { return [] }

  var visits: List<Visit> = [handle(company, message.address, message)]
  var done: Size = 0
  while done < visits.size {
    // Each visit so far is a true one, which an earlier visit led to.
    invariant done <= visits.size and is_under_way(company, message, visits)

    // Whatever the first `done` visits pass the message on to has been visited.
    invariant every at in 0..done {
      every to in visits[at].onward { has_visited(visits, to) }
    }

    spec before = visits
    onward = copy visits[done].onward
    for at, to in onward {
      invariant before.is_prefix_of(visits) and is_under_way(company, message, visits)
      invariant every earlier in 0..at { has_visited(visits, onward[earlier]) }

      if not has_visited(visits, to) { visits.push(handle(company, to, message)) }
    }

    done += 1
  }

  visits
}

// A folder in someone's mailbox, or Quarantine, which is in nobody's.
pub data Place { mailbox: Address?, folder: Text }

pub const quarantine = Place { mailbox: none, folder: "Quarantine" }

// Where a copy of a message ends up.
pub type Ending =
  | landed(Place)
  | refused(group: Address)
  | left_company(to: Address)
  | no_such_address(Address)

// A copy ends this way at one of the visits.
pub spec fn has_ending(company: Company, visits: [Visit], ending: Ending) -> Bool {
  match ending {
    :landed(place) => lands_in(visits, place)
    :refused(group) => any visit in visits {
      visit.address == group and visit.is_refused and visit.folder is none
    }
    :left_company(to) => is_dead_letter(company, visits, to) and not company.is_inside(to)
    :no_such_address(to) => is_dead_letter(company, visits, to) and company.is_inside(to)
  }
}

// A copy was passed to this address, which is neither a group nor a mailbox.
spec fn is_dead_letter(company: Company, visits: [Visit], address: Address) -> Bool {
  not company.entries.has(address) and any visit in visits {
    visit.address == address and not visit.is_refused and visit.folder is none
  }
}

pub fn endings(company: Company, visits: [Visit]) -> List<Ending> {
  claim every one: Ending { result.has(one) == has_ending(company, visits, one) }

  if ends_in_quarantine(visits) { return [:landed(quarantine)] }
  visits.filter_map(visit => ending(company, visit))
}

pub fn ending(company: Company, visit: Visit) -> Ending? {
  if visit.folder is some(folder) { return :landed(Place { mailbox: visit.address, folder }) }
  if visit.is_refused { return :refused(visit.address) }
  if company.entries.has(visit.address) { return none }
  if company.is_inside(visit.address) {
    :no_such_address(visit.address)
  } else {
    :left_company(visit.address)
  }
}

pub fn lands_in(visits: [Visit], place: Place) -> Bool {
  if ends_in_quarantine(visits) { return place == quarantine }
  visits.any(visit => visit.address == place.mailbox and visit.folder == place.folder)
}

// A quarantined message is in Quarantine and nowhere else, whatever any mailbox's settings say, and
// no other message is there.
pub proof fn quarantine_is_the_only_ending(
  company: Company,
  message: Message,
  visits: List<Visit>,
) {
  require is_delivery(company, message, visits)
  claim lands_in(visits, quarantine) == is_quarantined(company, message)
  claim every one: Ending {
    if is_quarantined(company, message) and has_ending(company, visits, one) {
      one == :landed(quarantine)
    }
  }
}

// The links that the message took.
pub fn route(visits: [Visit]) -> Graph {
  claim every from: Address {
    every to: Address {
      has_link(result, from, to)
        == any visit in visits { visit.address == from and visit.onward.has(to) }
    }
  }

  var links = Graph()
  for at, visit in visits {
    invariant every from: Address {
      every to: Address {
        has_link(links, from, to)
          == any done in 0..at { visits[done].address == from and visits[done].onward.has(to) }
      }
    }

    links.get_or_insert(visit.address, []).extend(visit.onward)
  }

  links
}

pub Place is Json
