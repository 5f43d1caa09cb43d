// What the map shows: every route that's still possible, and those that have been ruled out.
import ../mail/company { Company }
import ../mail/delivery { Place, ends_in_quarantine, quarantine }
import ../mail/graph { reach }
import ../mail/handling { Visit }
import ../mail/junk { Standing }
import ../mail/message { Address }
import ../trace/cases { Case, meets_filter }
import ../trace/causes { Cause }
import ../trace/interview { Interview }
import ../trace/survey { Survey }

pub type Spot =
  | sender
  | filter
  | address(Address)
  | list(mailbox: Address, standing: Standing)
  | folder(Place)
  | bounce(group: Address)

// Whether something is in all of the remaining cases, in some, or in none.
pub type Odds = certain | possible | ruled_out

pub fn odds(count: Int, out_of: Int) -> Odds {
  if count == 0 { :ruled_out } else if count == out_of { :certain } else { :possible }
}

pub data Hop { from: Spot, to: Spot }

// The sender is the first spot, and every other is reached by some hop.
pub data Routes { spots: Map<Spot, Odds>, hops: Map<Hop, Odds> }

pub fn routes(interview: Interview, survey: Survey) -> Routes {
  company = interview.company
  remaining = survey.remaining.flat_map(case => journeys(company, case))
  taken = survey.cases.flat_map(case => journeys(company, case)).flat_map(hops => hops)

  var hop_counts = Map<Hop, Int>(), spot_counts = Map<Spot, Int>()
  spot_counts[:sender] = remaining.size
  for hop in taken + hops_not_taken(interview, survey) {
    hop_counts[hop] = 0
    spot_counts[hop.to] = 0
  }

  for journey in remaining {
    hops = Set.of(journey)
    for hop in hops { hop_counts.get_or_insert(hop, 0) += 1 }
    for spot in Set.of(hops.keys().map(hop => hop.to)) { spot_counts.get_or_insert(spot, 0) += 1 }
  }

  var found = Routes { spots: Map(), hops: Map() }
  for spot, count in spot_counts { found.spots[spot] = odds(count, remaining.size) }
  for hop, count in hop_counts { found.hops[hop] = odds(count, remaining.size) }
  found
}

// Only mail from outside goes by the filter. A case that no rule of the filter could catch may
// have senders of both kinds, and then has two journeys.
fn journeys(company: Company, case: Case) -> List<List<Hop>> {
  (senders, address) = (case.facts.senders, Spot.address(case.facts.address))
  rest = hops_from_visits(case.visits)
  var found = List<List<Hop>>()
  if company.filter.is_empty() or senders.could_be_at(company.domain) {
    found.push([Hop { from: :sender, to: address }] + rest)
  }

  if meets_filter(company, case) {
    next = if ends_in_quarantine(case.visits) { Spot.folder(quarantine) } else { address }
    found.push([Hop { from: :sender, to: :filter }, Hop { from: :filter, to: next }] + rest)
  }

  found
}

// A group's other members aren't followed, so they have no visits and get no hops.
fn hops_from_visits(visits: [Visit]) -> List<Hop> {
  var hops = List<Hop>()
  for visit in visits {
    from = Spot.address(visit.address)
    list = list_that_decided(visit)
    if list is some(to) { hops.push(Hop { from, to }) }
    if visit.folder is some(folder) {
      hops.push(Hop { from: list else from, to: :folder(Place { mailbox: visit.address, folder }) })
    }

    if visit.is_refused { hops.push(Hop { from, to: :bounce(visit.address) }) }
    for to in visit.onward {
      if visits.any(other => other.address == to) { hops.push(Hop { from, to: :address(to) }) }
    }
  }

  hops
}

fn list_that_decided(visit: Visit) -> Spot? {
  if visit.judgment.junk is some(:blocked(_)) { return :list(visit.address, :blocked) }
  if visit.judgment.spared_by is none { none } else { :list(visit.address, :safe) }
}

// Where the setting is that's responsible.
pub fn spot_to_blame(cause: Cause) -> Spot? {
  if cause.filter_rule() is not none { return :filter }
  owner = try cause.owner()
  if cause.entry() is none { :address(owner) } else { :list(owner, :blocked) }
}

// The way that it should have gone to the caller, so that the map shows where that breaks off.
fn hops_not_taken(interview: Interview, survey: Survey) -> List<Hop> {
  address = interview.address else return []
  var hops = List<Hop>()
  if survey.cases.any(case => ends_in_quarantine(case.visits)) {
    hops.push(Hop { from: :filter, to: :address(address) })
  }

  if not survey.ways.has(address) {
    return hops + [Hop { from: :address(address), to: :address(interview.caller) }]
  }

  // The way ends at the caller, whatever their own settings might do next.
  var wiring = interview.company.wiring()
  wiring[interview.caller] = []

  for from in reach(wiring, [address]) {
    if not survey.ways.has(from) { continue }
    for to in wiring.get(from) else [] {
      if survey.ways.has(to) { hops.push(Hop { from: :address(from), to: :address(to) }) }
    }
  }

  hops
}
