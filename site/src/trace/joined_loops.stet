// The loops that a partly known message went round, or may have.
import ../mail/delivery { are_loops_in, goes_round, has_every_circle, is_loop_in, loops_in }
import ../mail/handling { Visit }
import ../mail/loops { are_apart, includes, is_listed, is_split, joined }
import ../mail/message { Address }
import ./cases { Case }

// A loop is certain if the message goes round some part of it in every case. Then `doubtful`
// has the members that are in it in only some.
pub data Loop { members: List<Address>, is_certain: Bool, doubtful: List<Address> = [] }

// It's called certain, and a member is called doubtful, just when that's so.
spec fn is_judged_truly(cases: [Case], whole: Loop) -> Bool {
  if whole.is_certain {
    (every case in cases {
      any member in whole.members { is_in_loop(case.visits, member) }
    })
      and every member in whole.members {
        if whole.doubtful.has(member) {
          any case in cases { is_on_no_circle(case.visits, member) }
        } else {
          every case in cases { is_in_loop(case.visits, member) }
        }
      }
  } else {
    any case in cases {
      every member in whole.members { is_on_no_circle(case.visits, member) }
    }
  }
}

spec fn is_in_loop(visits: [Visit], address: Address) -> Bool {
  opaque

  any part: List<Address> { is_loop_in(visits, part) and part.has(address) }
}

spec fn is_on_no_circle(visits: [Visit], address: Address) -> Bool {
  opaque

  every circle: List<Address> { not (goes_round(visits, circle) and circle.has(address)) }
}

// Loops that share an address are one, whichever cases they come from.
pub fn loops_across(all: [Case]) -> List<Loop> {
  // However the message goes round, in any case, one loop names every address that it passes.
  claim every case in all {
    every circle: List<Address> {
      if goes_round(case.visits, circle) {
        any whole in result { includes(whole.members, circle) }
      }
    }
  }

  claim are_apart(result.map(whole => whole.members))
  claim every whole in result { is_judged_truly(all, whole) }
  claim every whole in result {
    every member in whole.members {
      any case in all { is_in_loop(case.visits, member) }
    }
  }

  // Nothing else is joined: if no case's loop crosses a dividing line, none of these does.
  claim every side: List<Address> {
    if every case in all {
      every part: List<Address> { not (is_loop_in(case.visits, part) and is_split(side, part)) }
    } {
      every whole in result { not is_split(side, whole.members) }
    }
  }

  by_case = all.map(case => loops_in(case.visits))
  parts = by_case.flat_map(its_loops => its_loops)
  prove every at, case in all { are_loops_in(case.visits, by_case[at]) }
  prove every at, _ in all {
    every part in by_case[at] { parts.has(part) }
  }

  prove every part in parts {
    any case in all { is_loop_in(case.visits, part) }
  }

  wholes = joined(parts)
  prove every case in all { has_every_circle(case.visits, parts) }
  prove every case in all { has_every_circle(case.visits, wholes) } by {
    joining_keeps_circles(case.visits, parts, wholes)
  }

  prove every members in wholes {
    every member in members { is_listed(parts, member) }
  }

  wholes.map(members => judged(members, by_case))
}

proof fn joining_keeps_circles(visits: [Visit], parts: [List<Address>], wholes: [List<Address>]) {
  require has_every_circle(visits, parts)
  require every part in parts {
    any members in wholes { includes(members, part) }
  }

  claim has_every_circle(visits, wholes)
}

// `by_case` has each case's own loops.
fn judged(members: [Address], by_case: [List<List<Address>>]) -> Loop {
  claim result.members == members
  claim every cases: List<Case> {
    if cases.size == by_case.size
        and every at, case in cases { are_loops_in(case.visits, by_case[at]) } {
      is_judged_truly(cases, result)
    }
  }

  prove every cases: List<Case> {
    every at, case in cases {
      every member in members {
        if at < by_case.size and are_loops_in(case.visits, by_case[at]) {
          if is_listed(by_case[at], member) {
            is_in_loop(case.visits, member)
          } else {
            is_on_no_circle(case.visits, member)
          }
        }
      }
    }
  }

  if not by_case.all(parts => members.any(member => is_listed(parts, member))) {
    return Loop { members, is_certain: false }
  }

  doubtful = members.filter(member => not by_case.all(parts => is_listed(parts, member)))
  Loop { members, is_certain: true, doubtful }
}
