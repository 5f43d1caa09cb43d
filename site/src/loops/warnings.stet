// The loops that a fix's preview warns of, for the missing message and for the sample mail.
import ../mail/company { Company }
import ../mail/delivery { deliver, has_visited, is_delivery }
import ../mail/handling { Visit }
import ../mail/message { Address, Message }
import ../trace/cases { Case }
import ../trace/explanations { Explanation }
import ./circles { goes_round, has_every_circle, includes, is_loop_in, some_loop_includes }
import ./joined { loops_across }
import ./search { loops_in, possible_loops }

// Every circle is inside one of the loops, if it's through the caller or anywhere that the
// explanation followed the message.
pub spec fn warns_of_loops(
  loops: [List<Address>],
  caller: Address,
  explanation: Explanation,
  real: [Visit],
) -> Bool {
  every circle: List<Address> {
    if goes_round(real, circle)
        and (circle[0] == caller
          or any case in explanation.cases { has_visited(case.visits, circle[0]) }) {
      some_loop_includes(loops, circle)
    }
  }
}

pub spec fn has_circles_from(followed: [Address], real: [Visit], loops: [List<Address>]) -> Bool {
  every circle: List<Address> {
    if goes_round(real, circle) and followed.has(circle[0]) { some_loop_includes(loops, circle) }
  }
}

// `cases` are the ways that the message could go once the fix is made.
pub fn loops_left(cases: [Case]) -> List<List<Address>> {
  claim every case in cases { has_every_circle(case.visits, result) }

  loops_across(cases).map(whole => whole.members)
}

// With too many cases to work out, any loop in the settings might be gone round.
pub fn loops_in_settings(company: Company, followed: [Address]) -> List<List<Address>> {
  claim every message: Message {
    every real: List<Visit> {
      if is_delivery(company, message, real) { has_circles_from(followed, real, result) }
    }
  }

  possible_loops(company).filter(members => members.any(member => followed.has(member)))
}

// A sample message, by its position, and a loop that a fix would send it round.
pub data SampleLoop { sample: Size, members: List<Address> }

// Just the loops that are new or larger are listed, for each sample.
pub spec fn are_the_new_loops(
  before: Company,
  after: Company,
  samples: [Message],
  listed: [SampleLoop],
) -> Bool {
  (every at, sample in samples {
    every circle: List<Address> {
      if goes_round(deliver(after, sample), circle) {
        was_in_one_loop(deliver(before, sample), circle)
          or any warning in listed { warning.sample == at and includes(warning.members, circle) }
      }
    }
  })
    and every warning in listed {
      warning.sample < samples.size
        and is_new_loop(
          deliver(before, samples[warning.sample]),
          deliver(after, samples[warning.sample]),
          warning.members,
        )
    }
}

spec fn was_in_one_loop(was: [Visit], circle: [Address]) -> Bool {
  any members: List<Address> { is_loop_in(was, members) and includes(members, circle) }
}

// The message goes round these addresses now, and didn't go round them all before.
spec fn is_new_loop(was: [Visit], now: [Visit], members: [Address]) -> Bool {
  is_loop_in(now, members)
    and every circle: List<Address> { not (goes_round(was, circle) and includes(circle, members)) }
}

// A copy that dies in a loop has no ending, so a sample can be listed here and not move.
pub fn new_loops(before: Company, after: Company, samples: [Message]) -> List<SampleLoop> {
  claim are_the_new_loops(before, after, samples, result)

  var found = List<SampleLoop>()
  for at, sample in samples {
    grown = loops_gained(deliver(before, sample), deliver(after, sample))
    found.append(grown.map(members => SampleLoop { sample: at, members }))
  }

  found
}

fn loops_gained(was: [Visit], now: [Visit]) -> List<List<Address>> {
  claim every members in result { is_new_loop(was, now, members) }
  claim every circle: List<Address> {
    if goes_round(now, circle) {
      was_in_one_loop(was, circle) or some_loop_includes(result, circle)
    }
  }

  (earlier, later) = (loops_in(was), loops_in(now))
  gained = later.filter(members => not earlier.any(other => members.all(it => other.has(it))))
  prove every members in gained {
    every other in earlier { not includes(other, members) }
  }

  prove every circle: List<Address> {
    every members in gained {
      if goes_round(was, circle) { not includes(circle, members) }
    }
  }

  prove every members in later { gained.has(members) or was_in_one_loop(was, members) }
  gained
}
