// The loops that a partly known message went round, or may have.
import ../mail/company { Visit }
import ../mail/delivery { are_loops_in, goes_round, has_every_circle, is_loop_in, loops_in }
import ../mail/loops { are_apart, includes, is_listed, is_split, joined }
import ../mail/message { Address }
import ./scenarios { Scenario }

// A loop is certain if the message goes round some part of it in every scenario. Then `doubtful`
// has the members that are in it in only some.
pub data Loop { members: List<Address>, is_certain: Bool, doubtful: List<Address> = [] }

// It's called certain, and a member is called doubtful, just when that's so.
spec fn is_judged_truly(scenarios: [Scenario], whole: Loop) -> Bool {
  if whole.is_certain {
    (every scenario in scenarios {
      any member in whole.members { is_in_loop(scenario.visits, member) }
    })
      and every member in whole.members {
        if whole.doubtful.has(member) {
          any scenario in scenarios { is_on_no_circle(scenario.visits, member) }
        } else {
          every scenario in scenarios { is_in_loop(scenario.visits, member) }
        }
      }
  } else {
    any scenario in scenarios {
      every member in whole.members { is_on_no_circle(scenario.visits, member) }
    }
  }
}

spec fn is_in_loop(visits: [Visit], address: Address) -> Bool {
  opaque

  any part: List<Address> { is_loop_in(visits, part) and part.has(address) }
}

spec fn is_on_no_circle(visits: [Visit], address: Address) -> Bool {
  opaque

  every circle: List<Address> { not (goes_round(visits, circle) and circle.has(address)) }
}

// Loops that share an address are one, whichever scenarios they come from.
pub fn loops_across(all: [Scenario]) -> List<Loop> {
  // However the message goes round, in any scenario, one loop names every address that it passes.
  claim every scenario in all {
    every circle: List<Address> {
      if goes_round(scenario.visits, circle) {
        any whole in result { includes(whole.members, circle) }
      }
    }
  }

  claim are_apart(result.map(whole => whole.members))
  claim every whole in result { is_judged_truly(all, whole) }
  claim every whole in result {
    every member in whole.members {
      any scenario in all { is_in_loop(scenario.visits, member) }
    }
  }

  // Nothing else is joined: if no scenario's loop crosses a dividing line, none of these does.
  claim every side: List<Address> {
    if every scenario in all {
      every part: List<Address> {
        not (is_loop_in(scenario.visits, part) and is_split(side, part))
      }
    } {
      every whole in result { not is_split(side, whole.members) }
    }
  }

  by_scenario = all.map(scenario => loops_in(scenario.visits))
  parts = by_scenario.flat_map(its_loops => its_loops)
  prove every at, scenario in all { are_loops_in(scenario.visits, by_scenario[at]) }
  prove every at, _ in all {
    every part in by_scenario[at] { parts.has(part) }
  }

  prove every part in parts {
    any scenario in all { is_loop_in(scenario.visits, part) }
  }

  wholes = joined(parts)
  prove every scenario in all { has_every_circle(scenario.visits, parts) }
  prove every scenario in all { has_every_circle(scenario.visits, wholes) } by {
    joining_keeps_circles(scenario.visits, parts, wholes)
  }

  prove every members in wholes {
    every member in members { is_listed(parts, member) }
  }

  wholes.map(members => judged(members, by_scenario))
}

proof fn joining_keeps_circles(visits: [Visit], parts: [List<Address>], wholes: [List<Address>]) {
  require has_every_circle(visits, parts)
  require every part in parts {
    any members in wholes { includes(members, part) }
  }

  claim has_every_circle(visits, wholes)
}

// `by_scenario` has each scenario's own loops.
fn judged(members: [Address], by_scenario: [List<List<Address>>]) -> Loop {
  claim result.members == members
  claim every scenarios: List<Scenario> {
    if scenarios.size == by_scenario.size
        and every at, scenario in scenarios { are_loops_in(scenario.visits, by_scenario[at]) } {
      is_judged_truly(scenarios, result)
    }
  }

  prove every scenarios: List<Scenario> {
    every at, scenario in scenarios {
      every member in members {
        if at < by_scenario.size and are_loops_in(scenario.visits, by_scenario[at]) {
          if is_listed(by_scenario[at], member) {
            is_in_loop(scenario.visits, member)
          } else {
            is_on_no_circle(scenario.visits, member)
          }
        }
      }
    }
  }

  if not by_scenario.all(parts => members.any(member => is_listed(parts, member))) {
    return Loop { members, is_certain: false }
  }

  doubtful = members.filter(member => not by_scenario.all(parts => is_listed(parts, member)))
  Loop { members, is_certain: true, doubtful }
}
