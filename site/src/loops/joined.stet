// The loops that a partly known message went round, or may have.
import ../mail/company { Company }
import ../mail/delivery { is_delivery }
import ../mail/handling { Visit }
import ../mail/message { Address, Message }
import ../trace/cases { Case, is_covered, is_faithful, is_sealed }
import ../trace/explanations { Explanation }
import ./circles {
  are_apart, are_loops_in, circles_are_whole, goes_round, has_every_circle, includes, is_loop_in,
  some_loop_includes,
}
import ./search { loops_in }

// A loop is certain if the message goes round some part of it in every case. Then `doubtful`
// has the members that are in it in only some.
pub data Loop { members: List<Address>, is_certain: Bool, doubtful: List<Address> = [] }

pub spec fn members_of(listed: [Loop]) -> [List<Address>] { listed.map(whole => whole.members) }

// However the message goes round, in any case, one loop names every address that it passes.
pub spec fn names_every_circle(cases: [Case], listed: [Loop]) -> Bool {
  every case in cases { has_every_circle(case.visits, members_of(listed)) }
}

// It's called certain, and a member is called doubtful, just when that's so.
pub spec fn is_judged_truly(cases: [Case], whole: Loop) -> Bool {
  if whole.is_certain {
    (every case in cases {
      any member in whole.members { is_in_loop(case.visits, member) }
    })
      and every member in whole.members {
        if whole.doubtful.has(member) {
          any case in cases { is_on_no_circle(case.visits, member) }
        } else {
          every case in cases { is_in_loop(case.visits, member) }
        }
      }
  } else {
    any case in cases {
      every member in whole.members { is_on_no_circle(case.visits, member) }
    }
  }
}

// Each member is in a loop in one of the cases.
pub spec fn has_no_bystander(cases: [Case], whole: Loop) -> Bool {
  every member in whole.members {
    any case in cases { is_in_loop(case.visits, member) }
  }
}

// If no case's loop crosses a dividing line, none of these does.
pub spec fn joins_nothing_else(cases: [Case], listed: [Loop]) -> Bool {
  every side: List<Address> {
    if every case in cases {
      every part: List<Address> { not (is_loop_in(case.visits, part) and is_split(side, part)) }
    } {
      every whole in listed { not is_split(side, whole.members) }
    }
  }
}

spec fn is_in_loop(visits: [Visit], address: Address) -> Bool {
  opaque

  any part: List<Address> { is_loop_in(visits, part) and part.has(address) }
}

spec fn is_on_no_circle(visits: [Visit], address: Address) -> Bool {
  opaque

  every circle: List<Address> { not (goes_round(visits, circle) and circle.has(address)) }
}

// Loops that share an address are one, whichever cases they come from.
pub fn loops_across(all: [Case]) -> List<Loop> {
  claim names_every_circle(all, result)
  claim are_apart(members_of(result))
  claim every whole in result { is_judged_truly(all, whole) }
  claim every whole in result { has_no_bystander(all, whole) }
  claim joins_nothing_else(all, result)

  by_case = all.map(case => loops_in(case.visits))
  parts = by_case.flat_map(its_loops => its_loops)
  prove every at, case in all { are_loops_in(case.visits, by_case[at]) }
  prove every at, _ in all {
    every part in by_case[at] { parts.has(part) }
  }

  prove every part in parts {
    any case in all { is_loop_in(case.visits, part) }
  }

  wholes = joined(parts)
  prove every case in all { has_every_circle(case.visits, parts) }
  prove every case in all { has_every_circle(case.visits, wholes) } by {
    joining_keeps_circles(case.visits, parts, wholes)
  }

  prove every members in wholes {
    every member in members { is_listed(parts, member) }
  }

  wholes.map(members => judged(members, by_case))
}

proof fn joining_keeps_circles(visits: [Visit], parts: [List<Address>], wholes: [List<Address>]) {
  require has_every_circle(visits, parts)
  require every part in parts { some_loop_includes(wholes, part) }

  claim has_every_circle(visits, wholes)
}

// `by_case` has each case's own loops.
fn judged(members: [Address], by_case: [List<List<Address>>]) -> Loop {
  claim result.members == members
  claim every cases: List<Case> {
    if cases.size == by_case.size
        and every at, case in cases { are_loops_in(case.visits, by_case[at]) } {
      is_judged_truly(cases, result)
    }
  }

  prove every cases: List<Case> {
    every at, case in cases {
      every member in members {
        if at < by_case.size and are_loops_in(case.visits, by_case[at]) {
          if is_listed(by_case[at], member) {
            is_in_loop(case.visits, member)
          } else {
            is_on_no_circle(case.visits, member)
          }
        }
      }
    }
  }

  if not by_case.all(parts => members.any(member => is_listed(parts, member))) {
    return Loop { members, is_certain: false }
  }

  doubtful = members.filter(member => not by_case.all(parts => is_listed(parts, member)))
  Loop { members, is_certain: true, doubtful }
}

// Each loop is wholly among these addresses, or has none of them.
spec fn splits_none(side: [Address], listed: [List<Address>]) -> Bool {
  every members in listed { not is_split(side, members) }
}

spec fn is_split(side: [Address], members: [Address]) -> Bool {
  (any address in members { side.has(address) })
    and any address in members { not side.has(address) }
}

fn is_listed(listed: [List<Address>], address: Address) -> Bool {
  listed.any(members => members.has(address))
}

// Makes one loop of any that share an address. Loops and addresses stay in the order that they're
// first met.
fn joined(parts: [List<Address>]) -> List<List<Address>> {
  claim are_apart(result)
  claim every part in parts { some_loop_includes(result, part) }

  claim every address: Address { is_listed(result, address) == is_listed(parts, address) }

  // Nothing else is joined.
  claim every side: List<Address> {
    if splits_none(side, parts) { splits_none(side, result) }
  }

  var found = List<List<Address>>()
  for at, part in parts {
    invariant every done in parts[..at] { some_loop_includes(found, done) }

    join(edit found, part)
  }

  found
}

fn join(edit found: List<List<Address>>, part: [Address]) {
  claim if are_apart(old found) { are_apart(found) }
  claim some_loop_includes(found, part)
  claim every was in old found { some_loop_includes(found, was) }

  claim every address: Address {
    is_listed(found, address) == (is_listed(old found, address) or part.has(address))
  }

  claim every side: List<Address> {
    if splits_none(side, old found) and not is_split(side, part) { splits_none(side, found) }
  }

  spec before = found
  whole = with_all_it_touches(part, found)
  at = found.find_where(members => touches(members, part)) else found.size
  found.retain(members => not touches(members, part))
  prove every address: Address {
    if are_apart(before) {
      found.count(members => members.has(address)) + Int(whole.has(address)) <= 1
    }
  } by {
    each_loop_is_kept_or_taken_in(before, part, address)
  }

  found.insert(at, whole)
  prove includes(found[at], part)
}

proof fn each_loop_is_kept_or_taken_in(listed: [List<Address>], part: [Address], address: Address) {
  claim listed.filter(members => not touches(members, part)).count(members => members.has(address))
      + listed.count(members => touches(members, part) and members.has(address))
    == listed.count(members => members.has(address))
}

fn with_all_it_touches(part: [Address], listed: [List<Address>]) -> List<Address> {
  claim every address: Address {
    result.has(address)
      == (part.has(address)
        or any members in listed { touches(members, part) and members.has(address) })
  }

  met = listed.filter(members => touches(members, part)).flat_map(members => members)
  met + part.filter(address => not met.has(address))
}

fn touches(members: [Address], others: [Address]) -> Bool {
  members.any(address => others.has(address))
}

// Any circle that the real message went round, from a followed address, is in an explanation's
// loop.
pub proof fn real_loops_are_reported(
  company: Company,
  followed: List<Address>,
  explanation: Explanation,
  message: Message,
  real: List<Visit>,
  circle: List<Address>,
) {
  require is_sealed(company, followed) and is_covered(explanation.cases, message)
  require every case in explanation.cases { is_faithful(company, followed, case) }
  require is_delivery(company, message, real)
    and goes_round(real, circle)
    and followed.has(circle[0])
  claim if explanation.loops() returns reported { some_loop_includes(members_of(reported), circle) }

  if explanation.cases.first_where(case => case.facts.fits(message)) is some(truth) {
    circles_are_whole(company, followed, message, real, truth.visits, circle)
  }
}
