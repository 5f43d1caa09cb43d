// An explanation of where the message went, and what it reports of the cases that it covers.
import ../loops/circles { are_apart }
import ../loops/joined {
  Loop, has_no_bystander, is_judged_truly, joins_nothing_else, loops_across, members_of,
  names_every_circle,
}
import ../loops/search { loops_in }
import ../mail/company { Company }
import ../mail/delivery { Ending, endings, has_ending, has_visited }
import ../mail/filter { catcher_of, is_quarantined }
import ../mail/handling { Visit }
import ../mail/junk { Party }
import ../mail/message { Address, Detail, Message }
import ./blame { explains, is_fair, is_part_of_delivery }
import ./cases { Case }
import ./causes { Cause, cause_of }
import ./interview { Interview }
import ./questions { open_questions }
import ./survey { Survey }

// A cause, and the cases in which it's the one.
pub data Explanation { cause: Cause, cases: List<Case> }

// The explanations share out the cases by their causes.
pub spec fn are_explanations(
  interview: Interview,
  cases: [Case],
  explanations: [Explanation],
) -> Bool {
  (every case in cases {
    any explanation in explanations { explanation.cases.has(case) }
  })
    and (every at, explanation in explanations {
      every earlier in 0..at { explanations[earlier].cause != explanation.cause }
    })
    and every explanation in explanations {
      not explanation.cases.is_empty() and every case in explanation.cases {
        cases.has(case) and is_cause_in(interview, case, explanation.cause)
      }
    }
}

pub spec fn is_cause_in(interview: Interview, case: Case, cause: Cause) -> Bool {
  opaque

  (company, caller) = (interview.company, interview.caller)
  every message: Message {
    if case.facts.fits(message) and catcher_of(company, message) == case.catcher {
      if is_quarantined(company, message) {
        cause is :quarantined(position) and position == case.catcher
      } else if is_part_of_delivery(company, caller, message, case.visits) {
        explains(company, caller, message, case.visits, cause)
          and is_fair(company, caller, case.facts, message, case.visits, cause)
      }
    }
  }
}

pub fn explanations_in(interview: Interview, survey: Survey) -> List<Explanation> {
  claim are_explanations(interview, survey.remaining, result)

  var explanations = List<Explanation>()
  for at, case in survey.remaining {
    // The cases so far are shared out by their causes.
    invariant are_explanations(interview, survey.remaining[..at], explanations)

    cause = cause_in(interview, case)
    if edit explanations.first_where(explanation => explanation.cause == cause)
        is some(explanation) {
      explanation.cases.push(case)
    } else {
      explanations.push(Explanation { cause, cases: [case] })
    }
  }

  explanations
}

fn cause_in(interview: Interview, case: Case) -> Cause {
  claim is_cause_in(interview, case, result)

  company = interview.company
  if case.catcher is some(position) and company.filter[position].action == :quarantine {
    return :quarantined(position)
  }

  cause_of(company, interview.caller, case.facts, case.visits)
}

// The unknown details that could still tell the explanations apart.
pub fn open_details(company: Company, explanations: [Explanation]) -> List<Detail> {
  open = open_questions(company, explanations.flat_map(explanation => explanation.cases))
  Detail.all.filter(detail => open.any(question => question.detail == detail))
}

// Something that happened in all of an explanation's cases, or just in some.
pub data Outcome<T> { what: T, is_certain: Bool }

pub fn Explanation.endings(self, company: Company) -> List<Outcome<Ending>> {
  claim every ending: Ending {
    (any outcome in result { outcome.what == ending })
      == any case in @cases { has_ending(company, case.visits, ending) }
  }

  claim every outcome in result {
    outcome.is_certain == every case in @cases { has_ending(company, case.visits, outcome.what) }
  }

  outcomes(@cases.map(case => endings(company, case.visits)))
}

// The positions of the filter rules that caught the message.
pub fn Explanation.catchers(self) -> List<Outcome<Size>> {
  outcomes(@cases.map(case => [case.catcher].filter_map(it => it)))
}

// The blocked and safe entries that decided whether a copy was junk, each with its mailbox.
pub fn Explanation.entries(self) -> List<Outcome<(Address, Party)>> {
  outcomes(
    @cases.map(
      case => case.visits.filter_map(visit => (Address(visit.address), try visit.judgment.entry()))
    )
  )
}

// The addresses that got a copy which isn't followed, and so has no part in the endings.
pub fn Explanation.unfollowed(self) -> List<Outcome<Address>> {
  claim every address: Address {
    (any outcome in result { outcome.what == address }) == any case in @cases {
      not has_visited(case.visits, address)
        and any visit in case.visits { visit.onward.has(address) }
    }
  }

  outcomes(@cases.map(case => loose_ends(case.visits)))
}

fn loose_ends(visits: [Visit]) -> List<Address> {
  claim every address: Address {
    result.has(address)
      == (not has_visited(visits, address) and any visit in visits { visit.onward.has(address) })
  }

  visits.flat_map(visit => visit.onward).filter(to => not has_visited(visits, to))
}

// The page and the summary draw from this, so it claims each rule for itself.
pub fn Explanation.loops(self) -> List<Loop> {
  claim names_every_circle(@cases, result)
  claim are_apart(members_of(result))
  claim every whole in result { is_judged_truly(@cases, whole) }
  claim every whole in result { has_no_bystander(@cases, whole) }
  claim joins_nothing_else(@cases, result)

  loops_across(@cases)
}

// Each case's own loops. Two members of a joined loop may never be in one of these together.
pub fn Explanation.parts_of_loops(self) -> List<List<Address>> {
  Set.of(@cases.flat_map(case => loops_in(case.visits))).keys()
}

fn outcomes<T: Equal + Copy + Owned>(by_case: [List<T>]) -> List<Outcome<T>> {
  claim every happened in by_case {
    every what in happened {
      any outcome in result { outcome.what == what }
    }
  }

  claim every outcome in result {
    (any happened in by_case { happened.has(outcome.what) })
      and outcome.is_certain == every happened in by_case { happened.has(outcome.what) }
  }

  var found = List<Outcome<T>>()
  for happened in by_case {
    for what in happened {
      if found.any(outcome => outcome.what == what) { continue }
      found.push(Outcome { what, is_certain: by_case.all(other => other.has(what)) })
    }
  }

  found
}
