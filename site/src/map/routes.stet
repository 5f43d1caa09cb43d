// What the map shows: every route that's still possible, and those that have been ruled out.
import ../mail/company
import ../mail/delivery { Place }
import ../mail/graph { reach }
import ../mail/message { Address }
import ../trace/interview { Interview }
import ../trace/scenarios { Scenario }
import ../trace/survey { Survey }

pub type Spot = sender | address(Address) | folder(Place) | bounce(group: Address)

// Whether something is in all of the remaining scenarios, in some, or in none.
pub type Odds = certain | possible | ruled_out

pub fn odds(count: Int, out_of: Int) -> Odds {
  if count == 0 { :ruled_out } else if count == out_of { :certain } else { :possible }
}

pub data Hop { from: Spot, to: Spot }

// The sender is the first spot, and every other is reached by some hop.
pub data Routes { spots: Map<Spot, Odds>, hops: Map<Hop, Odds> }

pub fn routes(interview: Interview, survey: Survey) -> Routes {
  var hop_counts = Map<Hop, Int>(), spot_counts = Map<Spot, Int>()
  spot_counts[:sender] = survey.remaining.size
  for hop in survey.scenarios.flat_map(scenario => hops_in(scenario))
      + hops_not_taken(interview, survey) {
    hop_counts[hop] = 0
    spot_counts[hop.to] = 0
  }

  for scenario in survey.remaining {
    hops = Set.of(hops_in(scenario))
    for hop in hops { hop_counts.get_or_insert(hop, 0) += 1 }
    for spot in Set.of(hops.keys().map(hop => hop.to)) { spot_counts.get_or_insert(spot, 0) += 1 }
  }

  var found = Routes { spots: Map(), hops: Map() }
  for spot, count in spot_counts { found.spots[spot] = odds(count, survey.remaining.size) }
  for hop, count in hop_counts { found.hops[hop] = odds(count, survey.remaining.size) }
  found
}

// A group's other members aren't followed, so they have no stops and get no hops.
fn hops_in(scenario: Scenario) -> List<Hop> {
  var hops: List<Hop> = [Hop { from: :sender, to: :address(scenario.facts.address) }]
  for stop in scenario.stops {
    from = Spot.address(stop.address)
    if stop.folder is some(folder) {
      hops.push(Hop { from, to: :folder(Place { mailbox: stop.address, folder }) })
    }

    if stop.is_refused { hops.push(Hop { from, to: :bounce(stop.address) }) }
    for to in stop.onward {
      if scenario.stops.any(other => other.address == to) {
        hops.push(Hop { from, to: :address(to) })
      }
    }
  }

  hops
}

// The way that it should have gone to the caller, so that the map shows where that breaks off.
fn hops_not_taken(interview: Interview, survey: Survey) -> List<Hop> {
  address = interview.address else return []
  if not survey.ways.has(address) {
    return [Hop { from: :address(address), to: :address(interview.caller) }]
  }

  // The way ends at the caller, whatever their own settings might do next.
  var wiring = interview.company.wiring()
  wiring[interview.caller] = []

  var hops = List<Hop>()
  for from in reach(wiring, [address]) {
    if not survey.ways.has(from) { continue }
    for to in wiring.get(from) else [] {
      if survey.ways.has(to) { hops.push(Hop { from: :address(from), to: :address(to) }) }
    }
  }

  hops
}
