// What a fix would do, to the missing message and to the sample mail.
import ../mail/company { Company }
import ../mail/delivery { Ending, Place, deliver, endings, lands_in }
import ../mail/message { Address, Message }
import ../mail/rules { inbox }
import ./causes { ways_to }
import ./fixes { Fix }
import ./interview { Interview }
import ./questions { addresses_visited }
import ./scenarios { explore }
import ./stage { Finding }
import ./survey { follow }

// A sample message, by its position, and the endings that a fix takes from it and gives it.
pub data Move { sample: Size, lost: List<Ending>, gained: List<Ending> }

pub fn ends_up(company: Company, message: Message) -> List<Ending> {
  endings(company, deliver(company, message))
}

// Every copy counts, in anyone's mailbox or out of the company.
pub fn moves(before: Company, after: Company, samples: [Message]) -> List<Move> {
  // No sample moves without being listed.
  claim every at, sample in samples {
    every ending: Ending {
      if ends_up(before, sample).has(ending) != ends_up(after, sample).has(ending) {
        any move in result { move.sample == at }
      }
    }
  }

  // Each that's listed does move, and just as it says.
  claim every move in result {
    move.sample < samples.size
      and is_the_difference(
        move,
        ends_up(before, samples[move.sample]),
        ends_up(after, samples[move.sample]),
      )
  }

  var found = List<Move>()
  for at, sample in samples {
    if difference(at, ends_up(before, sample), ends_up(after, sample)) is some(move) {
      found.push(move)
    }
  }

  found
}

spec fn is_the_difference(move: Move, was: [Ending], now: [Ending]) -> Bool {
  move.lost.size + move.gained.size > 0 and every ending: Ending {
    move.lost.has(ending) == (was.has(ending) and not now.has(ending))
      and move.gained.has(ending) == (now.has(ending) and not was.has(ending))
  }
}

fn difference(sample: Size, was: [Ending], now: [Ending]) -> Move? {
  claim if result is some(move) { move.sample == sample and is_the_difference(move, was, now) }
  claim if result is none {
    every ending: Ending { was.has(ending) == now.has(ending) }
  }

  lost = was.filter(ending => not now.has(ending))
  gained = now.filter(ending => not was.has(ending))
  if lost.is_empty() and gained.is_empty() { none } else { Move { sample, lost, gained } }
}

// Whether a message like the missing one would get to the caller's Inbox. They're in order from
// best to worst.
pub type Effect = works | may_work | fails_to_work

pub data Preview {
  fix: Fix,
  effect: Effect,
  // The caller's other folders that it could go to.
  other_folders: List<Text>,
  // The loops that it could still go round.
  loops: List<List<Address>>,
  moves: List<Move>,
}

// The fixes that work come first, and among those, the ones that disturb the least mail.
pub fn previews(interview: Interview, finding: Finding, samples: [Message]) -> List<Preview> {
  fixes.suggest(interview, finding)
    .map(fix => preview(interview, finding, fix, samples))
    .sorted_by(it => (Int(it.effect), it.loops.size, it.moves.size))
}

fn preview(interview: Interview, finding: Finding, fix: Fix, samples: [Message]) -> Preview {
  fixed = Interview { ..interview, company: fix.applied_to(interview.company) }
  moved = moves(interview.company, fixed.company, samples)

  // The fix may uncover rules that nobody has asked about, so the scenarios are explored afresh.
  // Wherever the message went is still followed, even if the fix cuts it off from the caller.
  followed =
    follow(fixed, ways_to(fixed.company, fixed.caller), also: addresses_visited(finding.scenarios))
  scenarios = explore(
    fixed.company,
    followed,
    finding.scenarios.map(scenario => scenario.facts),
  ) else {
    // With too many scenarios, any loop in the settings might be gone round.
    loops = fixed.company.possible_loops().filter(members => members.any(it => followed.has(it)))
    return Preview { fix, effect: :may_work, other_folders: [], loops, moves: moved }
  }

  own_inbox = Place { mailbox: fixed.caller, folder: inbox }
  arrivals = scenarios.count(scenario => lands_in(scenario.stops, own_inbox))
  others = survey.places_in(scenarios)
    .filter(place => place.mailbox == fixed.caller and place != own_inbox)
  Preview {
    fix,
    effect: if arrivals == scenarios.size {
      :works
    } else if arrivals > 0 {
      :may_work
    } else {
      :fails_to_work
    },
    other_folders: others.map(place => place.folder),
    loops: Finding { ..finding, scenarios }.loops().map(outcome => outcome.what),
    moves: moved,
  }
}
