// How far an interview has got: asking, looking or concluding.
import ../mail/company { Company }
import ../mail/delivery { Ending, Place, endings, loops_in }
import ../mail/message { Address }
import ./causes { Cause, cause_of }
import ./interview { Interview }
import ./questions { Question, next_question }
import ./scenarios { Scenario }
import ./survey { Survey }

pub type Stage =
  | ask(Question)
  | look(List<Place>)
  // There are several findings if what's unknown keeps them all open.
  | conclude(List<Finding>)
  // No scenario fits both the answers and the looks.
  | dead_end

// A cause, and the scenarios in which it's the one.
pub data Finding { cause: Cause, scenarios: List<Scenario> }

pub fn stage_of(interview: Interview, surveyed: Survey?) -> Stage {
  survey = surveyed else return :ask(Question { detail: :subject, reason: :too_many_scenarios })
  if survey.remaining.is_empty() {
    if interview.asked.has(:address) or other_groups(interview.company, survey).is_empty() {
      return :dead_end
    }

    return :ask(Question { detail: :address, reason: :nowhere_else })
  }

  if next_question(interview.company, survey.remaining, interview.asked) is some(question) {
    return :ask(question)
  }

  // A copy in a colleague's mailbox doesn't end the search while the caller may have one too.
  findings = findings_in(interview, survey)
  places = left_to_search(interview, survey)
  is_explained = findings.size == 1
    and interview.has_found_it()
    and places.all(place => place.mailbox != interview.caller)
  if is_explained or places.is_empty() { :conclude(findings) } else { :look(places) }
}

// The caller's own folders come first.
pub fn left_to_search(interview: Interview, survey: Survey) -> List<Place> {
  claim every place: Place {
    result.has(place) == (survey.places.has(place) and not interview.has_looked_in(place))
  }

  survey.places
    .filter(place => not interview.has_looked_in(place))
    .sorted_by(place => (place.mailbox != interview.caller, place.mailbox[..]))
}

// The groups whose mail never gets to the caller.
pub fn other_groups(company: Company, survey: Survey) -> List<Address> {
  company.groups().filter(group => not survey.ways.has(group))
}

fn findings_in(interview: Interview, survey: Survey) -> List<Finding> {
  var findings = List<Finding>()
  for scenario in survey.remaining {
    cause = cause_of(interview.company, interview.caller, scenario.facts.address, scenario.stops)
    if edit findings.first_where(finding => finding.cause == cause) is some(finding) {
      finding.scenarios.push(scenario)
    } else {
      findings.push(Finding { cause, scenarios: [scenario] })
    }
  }

  findings
}

// Something that happened in all of a finding's scenarios, or just in some.
pub data Outcome<T> { what: T, is_certain: Bool }

pub fn Finding.endings(self, company: Company) -> List<Outcome<Ending>> {
  outcomes(@scenarios.map(scenario => endings(company, scenario.stops)))
}

// A loop is the same wherever the message enters it, so it's listed as it was first met.
pub fn Finding.loops(self) -> List<Outcome<List<Address>>> {
  met = @scenarios.map(scenario => loops_in(scenario.stops))
  all = met.flat_map(loops => loops)
  outcomes(
    met.map(
      loops => loops.map(
        members => all.first_where(other => other.sorted() == members.sorted()) else members
      )
    )
  )
}

fn outcomes<T: Equal + Copy + Owned>(by_scenario: [List<T>]) -> List<Outcome<T>> {
  var found = List<Outcome<T>>()
  for happened in by_scenario {
    for what in happened {
      if found.any(outcome => outcome.what == what) { continue }
      found.push(Outcome { what, is_certain: by_scenario.all(other => other.has(what)) })
    }
  }

  found
}
