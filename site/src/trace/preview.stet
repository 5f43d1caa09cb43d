// What a fix would do, to the missing message and to the sample mail.
import ../loops/circles { are_apart, circles_are_whole, goes_round, has_every_circle }
import ../loops/warnings {
  SampleLoop, are_the_new_loops, has_circles_from, loops_in_settings, loops_left, new_loops,
  warns_of_loops,
}
import ../mail/company { Company, ways_to }
import ../mail/delivery {
  Ending, Place, deliver, endings, has_ending, is_delivery, lands_in, quarantine,
}
import ../mail/handling { Visit }
import ../mail/message { Address, Message }
import ../mail/rules { inbox }
import ./cases { Case, addresses_visited, explore, is_covered }
import ./explanations { Explanation }
import ./fixes { Fix }
import ./interview { Interview }
import ./survey { are_faithful, follow, lands_alike }

// A sample message, by its position, and the endings that a fix takes from it and gives it.
pub data Move { sample: Size, lost: List<Ending>, gained: List<Ending> }

pub fn ends_up(company: Company, message: Message) -> List<Ending> {
  claim any visits: List<Visit> {
    is_delivery(company, message, visits)
      and every ending: Ending { result.has(ending) == has_ending(company, visits, ending) }
  }

  endings(company, deliver(company, message))
}

// No sample moves without being listed, and each that's listed does move, just as it says.
pub spec fn are_the_moves(
  before: Company,
  after: Company,
  samples: [Message],
  listed: [Move],
) -> Bool {
  (every at, sample in samples {
    every ending: Ending {
      if ends_up(before, sample).has(ending) != ends_up(after, sample).has(ending) {
        any move in listed { move.sample == at }
      }
    }
  })
    and every move in listed {
      move.sample < samples.size
        and is_the_difference(
          move,
          ends_up(before, samples[move.sample]),
          ends_up(after, samples[move.sample]),
        )
    }
}

// Every copy counts, in anyone's mailbox or out of the company.
pub fn moves(before: Company, after: Company, samples: [Message]) -> List<Move> {
  claim are_the_moves(before, after, samples, result)

  var found = List<Move>()
  for at, sample in samples {
    if difference(at, ends_up(before, sample), ends_up(after, sample)) is some(move) {
      found.push(move)
    }
  }

  found
}

spec fn is_the_difference(move: Move, was: [Ending], now: [Ending]) -> Bool {
  move.lost.size + move.gained.size > 0 and every ending: Ending {
    move.lost.has(ending) == (was.has(ending) and not now.has(ending))
      and move.gained.has(ending) == (now.has(ending) and not was.has(ending))
  }
}

fn difference(sample: Size, was: [Ending], now: [Ending]) -> Move? {
  claim if result is some(move) { move.sample == sample and is_the_difference(move, was, now) }
  claim if result is none {
    every ending: Ending { was.has(ending) == now.has(ending) }
  }

  lost = was.filter(ending => not now.has(ending))
  gained = now.filter(ending => not was.has(ending))
  if lost.is_empty() and gained.is_empty() { none } else { Move { sample, lost, gained } }
}

// Whether a message like the missing one would get to the caller's Inbox. They're in order from
// best to worst.
pub type Effect = works | may_work | fails_to_work

pub data Preview {
  fix: Fix,
  effect: Effect,
  // The caller's other folders that it could go to, and Quarantine if it could be held there.
  other_folders: List<Text>,
  // The loops that it could still go round.
  loops: List<List<Address>>,
  moves: List<Move>,
  sample_loops: List<SampleLoop>,
}

// The preview is true of the samples, and of any message that the explanation covers.
pub spec fn is_true_preview(
  interview: Interview,
  explanation: Explanation,
  samples: [Message],
  tried: Preview,
) -> Bool {
  opaque

  if tried.fix.applied_to(interview.company) returns fixed {
    are_the_moves(interview.company, fixed, samples, tried.moves)
      and are_the_new_loops(interview.company, fixed, samples, tried.sample_loops)
      and every message: Message {
        every real: List<Visit> {
          if is_covered(explanation.cases, message) and is_delivery(fixed, message, real) {
            is_borne_out(tried.effect, interview.caller, real)
              and warns_of_loops(tried.loops, interview.caller, explanation, real)
          }
        }
      }
  }
}

spec fn is_borne_out(effect: Effect, caller: Address, real: [Visit]) -> Bool {
  effect == :may_work
    or (effect == :works) == lands_in(real, Place { mailbox: caller, folder: inbox })
}

// Joining the group comes first, for a caller who isn't in it. Then come the fixes that work, and
// among those, the ones that disturb the least mail.
pub fn previews(
  interview: Interview,
  explanation: Explanation,
  samples: [Message],
) -> List<Preview> {
  claim every tried in result { is_true_preview(interview, explanation, samples, tried) }
  claim every tried in result { are_apart(tried.loops) }
  claim every fix in fixes.suggest(interview, explanation) {
    any tried in result { tried.fix == fix }
  }

  claim every at in 1..result.size {
    result[at - 1].fix is :add_member(_, _)
      or (result[at].fix is not :add_member(_, _)
        and Int(result[at - 1].effect) <= Int(result[at].effect))
  }

  fixes.suggest(interview, explanation)
    .map(fix => preview(interview, explanation, fix, samples))
    .sorted_by(
      it => (it.fix is not :add_member(_, _), Int(it.effect), it.loops.size, it.moves.size)
    )
}

fn preview(
  interview: Interview,
  explanation: Explanation,
  fix: Fix,
  samples: [Message],
) -> Preview {
  claim result.fix == fix and is_true_preview(interview, explanation, samples, result)
  claim are_apart(result.loops)

  fixed = Interview { ..interview, company: fix.applied_to(interview.company) }
  moved = moves(interview.company, fixed.company, samples)
  sample_loops = new_loops(interview.company, fixed.company, samples)

  // The fix may uncover rules that nobody has asked about, so the cases are explored afresh.
  // Wherever the message went is still followed, even if the fix cuts it off from the caller.
  sent_to = explanation.cases.map(case => case.facts.address)
  followed = follow(
    fixed,
    ways_to(fixed.company, fixed.caller),
    also: addresses_visited(explanation.cases) + sent_to,
  )
  explored = explore(fixed.company, followed, explanation.cases.map(case => case.facts))
  cases = explored else {
    loops = loops_in_settings(fixed.company, followed)
    return Preview { fix, effect: :may_work, other_folders: [], loops, moves: moved, sample_loops }
  }

  prove every message: Message {
    is_covered(cases, message) == is_covered(explanation.cases, message)
  }

  own_inbox = Place { mailbox: fixed.caller, folder: inbox }
  others = survey.places_in(cases)
    .filter(place => place == quarantine or (place.mailbox == fixed.caller and place != own_inbox))
  effect = effect_in(cases, own_inbox)
  loops = loops_left(cases)
  prove every message: Message {
    every real: List<Visit> {
      if is_covered(cases, message) and is_delivery(fixed.company, message, real) {
        is_borne_out(effect, fixed.caller, real) and has_circles_from(followed, real, loops)
      }
    }
  } by {
    holds_of_the_real_message(fixed, followed, cases, effect, loops, message, real)
  }

  Preview {
    fix,
    effect,
    other_folders: others.map(place => place.folder),
    loops,
    moves: moved,
    sample_loops,
  }
}

fn effect_in(cases: [Case], own_inbox: Place) -> Effect {
  claim (result == :works) == every case in cases { lands_in(case.visits, own_inbox) }
  claim (result == :fails_to_work)
    == (result != :works and not any case in cases { lands_in(case.visits, own_inbox) })

  arrivals = cases.count(case => lands_in(case.visits, own_inbox))
  if arrivals == cases.size { :works } else if arrivals > 0 { :may_work } else { :fails_to_work }
}

proof fn holds_of_the_real_message(
  fixed: Interview,
  followed: [Address],
  cases: [Case],
  effect: Effect,
  loops: [List<Address>],
  message: Message,
  real: List<Visit>,
) {
  require are_faithful(fixed, followed, cases)
  require is_covered(cases, message) and is_delivery(fixed.company, message, real)
  require every case in cases {
    is_borne_out(effect, fixed.caller, case.visits) and has_every_circle(case.visits, loops)
  }

  claim is_borne_out(effect, fixed.caller, real) and has_circles_from(followed, real, loops)

  if cases.first_where(case => case.facts.fits(message)) is some(truth) {
    lands_alike(followed, real, truth.visits)
    prove every circle: List<Address> {
      if goes_round(real, circle) and followed.has(circle[0]) { goes_round(truth.visits, circle) }
    } by {
      circles_are_whole(fixed.company, followed, message, real, truth.visits, circle)
    }
  }
}
