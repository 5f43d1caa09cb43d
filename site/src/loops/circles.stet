// What it means for mail to go round, in the words that the claims about loops use. A circle is one
// way round, in order. A loop is all the addresses of circles that touch, and is what's reported.
import ../mail/company { Company }
import ../mail/delivery { is_delivery }
import ../mail/handling { Visit }
import ../mail/message { Address, Message }
import ../trace/cases { agree, is_sealed }

pub spec fn passes_on(visits: [Visit], from: Address, to: Address) -> Bool {
  any visit in visits { visit.address == from and visit.onward.has(to) }
}

// Each address passed the message to the next, and the last passed it to the first.
pub spec fn goes_round(visits: [Visit], circle: [Address]) -> Bool {
  circle.size > 0
    and passes_on(visits, circle[circle.size - 1], circle[0])
    and every at in 1..circle.size { passes_on(visits, circle[at - 1], circle[at]) }
}

// The message got from one address to the other, in any number of steps.
pub spec fn gets_to(visits: [Visit], from: Address, to: Address) -> Bool {
  every closed: List<Address> {
    if closed.has(from) and stays_within(visits, closed) { closed.has(to) }
  }
}

spec fn stays_within(visits: [Visit], addresses: [Address]) -> Bool {
  every visit in visits {
    every to in visit.onward {
      if addresses.has(visit.address) { addresses.has(to) }
    }
  }
}

// The message was passed among these addresses, and got from each of them to every other.
pub spec fn is_loop_in(visits: [Visit], members: [Address]) -> Bool {
  (any from in members {
    any to in members { passes_on(visits, from, to) }
  })
    and every from in members {
      every to in members { gets_to(visits, from, to) }
    }
}

pub spec fn includes(members: [Address], others: [Address]) -> Bool {
  every address in others { members.has(address) }
}

// One of the loops has all of these addresses.
pub spec fn some_loop_includes(listed: [List<Address>], addresses: [Address]) -> Bool {
  any members in listed { includes(members, addresses) }
}

// However the message goes round, one of the loops names every address that it passes.
pub spec fn has_every_circle(visits: [Visit], listed: [List<Address>]) -> Bool {
  every circle: List<Address> {
    if goes_round(visits, circle) { some_loop_includes(listed, circle) }
  }
}

pub spec fn are_loops_in(visits: [Visit], listed: [List<Address>]) -> Bool {
  has_every_circle(visits, listed) and every members in listed { is_loop_in(visits, members) }
}

// No two of the loops share an address.
pub spec fn are_apart(listed: [List<Address>]) -> Bool {
  every address: Address { listed.count(members => members.has(address)) <= 1 }
}

// Whatever leads to a followed address is followed, so a circle that starts at one is all there.
pub proof fn circles_are_whole(
  company: Company,
  followed: [Address],
  message: Message,
  real: [Visit],
  listed: [Visit],
  circle: [Address],
) {
  require is_sealed(company, followed)
    and is_delivery(company, message, real)
    and agree(followed, real, listed)
  require goes_round(real, circle) and followed.has(circle[0])
  claim goes_round(listed, circle)

  prove every from: Address {
    every to in followed {
      if passes_on(real, from, to) { followed.has(from) and passes_on(listed, from, to) }
    }
  }

  last = circle.size - 1
  prove every back in 0..circle.size { followed.has(circle[last - back]) }
  prove every at in 0..circle.size { followed.has(circle[at]) } by {
    prove followed.has(circle[last - (last - at)])
  }
}
