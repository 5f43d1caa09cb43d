// How far an interview has got: asking, looking or concluding.
import ../mail/company { Company }
import ../mail/delivery { Place, is_delivery, quarantine }
import ../mail/filter { is_quarantined }
import ../mail/handling { Visit }
import ../mail/message { Address, Message }
import ./blame { explains, followed_visits_are_enough }
import ./cases { is_covered }
import ./explanations { Explanation, are_explanations, explanations_in }
import ./interview { Interview }
import ./questions { Question, has_asked_enough, is_justified, next_question }
import ./survey { Survey, are_faithful, is_candidate }

pub type Stage =
  | ask(Question)
  | look(List<Place>)
  // There are several explanations if what's unknown keeps them all open.
  | conclude(List<Explanation>)
  // No case fits both the answers and the looks.
  | dead_end

// The stage is the one that this survey calls for.
pub spec fn is_due(interview: Interview, survey: Survey, stage: Stage) -> Bool {
  (company, remaining, asked) = (interview.company, survey.remaining, interview.asked)
  match stage {
    :ask(question) => not asked.has(question.detail)
      and if remaining.is_empty() {
        question == Question { detail: :address, reason: :nowhere_else }
          and could_be_other_group(interview, survey)
      } else {
        is_justified(company, remaining, question)
      }
    :look(places) => has_asked_enough(company, remaining, asked)
      and not places.is_empty()
      and every place: Place { places.has(place) == is_unsearched(interview, survey, place) }
    :conclude(explanations) => has_asked_enough(company, remaining, asked)
      and not explanations.is_empty()
      and are_explanations(interview, remaining, explanations)
      and every place in survey.places {
        // A folder goes unsearched only if it's a colleague's, and can't change the answer.
        interview.has_looked_in(place)
          or (place.mailbox != interview.caller
            and interview.has_found_it()
            and explanations.size == 1)
      }
    :dead_end =>
      remaining.is_empty() and (asked.has(:address) or not could_be_other_group(interview, survey))
  }
}

// There's a group that doesn't lead to the caller, and no copy was found where its mail can't go.
pub spec fn could_be_other_group(interview: Interview, survey: Survey) -> Bool {
  (any address, entry in interview.company.entries {
    entry is :group(_) and not survey.ways.has(address)
  })
    and every look in interview.looks {
      not (look.is_there and look.place.mailbox is some(owner) and survey.ways.has(owner))
    }
}

pub spec fn is_unsearched(interview: Interview, survey: Survey, place: Place) -> Bool {
  survey.places.has(place) and every look in interview.looks { look.place != place }
}

pub fn stage_of(interview: Interview, surveyed: Survey?) -> Stage {
  claim match surveyed {
    some(found) => is_due(interview, found, result)
    none => result == :ask(Question { detail: :subject, reason: :too_many_cases })
  }

  survey = surveyed else return :ask(Question { detail: :subject, reason: :too_many_cases })
  if survey.remaining.is_empty() {
    if interview.asked.has(:address)
        or interview.has_found_it_at(survey.ways)
        or other_groups(interview.company, survey).is_empty() {
      return :dead_end
    }

    return :ask(Question { detail: :address, reason: :nowhere_else })
  }

  if next_question(interview.company, survey.remaining, interview.asked) is some(question) {
    return :ask(question)
  }

  // A copy in a colleague's mailbox doesn't end the search while the caller may have one too.
  explanations = explanations_in(interview, survey)
  places = left_to_search(interview, survey)
  is_explained = explanations.size == 1
    and interview.has_found_it()
    and places.all(place => place.mailbox != interview.caller)
  if is_explained or places.is_empty() { :conclude(explanations) } else { :look(places) }
}

// Quarantine comes first, and then the caller's own folders.
pub fn left_to_search(interview: Interview, survey: Survey) -> List<Place> {
  claim every place: Place { result.has(place) == is_unsearched(interview, survey, place) }

  survey.places
    .filter(place => not interview.has_looked_in(place))
    .sorted_by(
      place => (place != quarantine, place.mailbox != interview.caller, Text(place.mailbox else ""))
    )
}

// The groups whose mail never gets to the caller.
fn other_groups(company: Company, survey: Survey) -> List<Address> {
  company.groups().filter(group => not survey.ways.has(group))
}

// Whatever the missing message was, if the answers and looks are true of it, the call isn't a dead
// end, and a conclusion has an explanation whose cause is true of that message.
pub proof fn an_honest_call_finds_the_truth(
  interview: Interview,
  message: Message,
  real: List<Visit>,
) {
  claim if survey.survey(interview) returns some(found)
      and is_candidate(interview, found, message, real) {
    if stage_of(interview, found) returns stage {
      stage is not :dead_end
        and if stage is :conclude(explanations) {
          any explanation in explanations { is_covered(explanation.cases, message) }
            and every explanation in explanations {
              if is_covered(explanation.cases, message) {
                explains(interview.company, interview.caller, message, real, explanation.cause)
              }
            }
        }
    }
  }

  if survey.survey(interview) returns some(found)
      and is_candidate(interview, found, message, real) {
    if stage_of(interview, found) returns :conclude(explanations) {
      prove is_due(interview, found, :conclude(explanations))
      prove are_faithful(interview, found.followed, found.remaining)
      prove are_explanations(interview, found.remaining, explanations)
      causes_are_true(interview, found, explanations, message, real)
    }
  }
}

proof fn causes_are_true(
  interview: Interview,
  found: Survey,
  explanations: [Explanation],
  message: Message,
  real: List<Visit>,
) {
  require are_faithful(interview, found.followed, found.remaining)
  require are_explanations(interview, found.remaining, explanations)
  require is_delivery(interview.company, message, real)
  claim every explanation in explanations {
    every case in explanation.cases {
      if case.facts.fits(message) {
        explains(interview.company, interview.caller, message, real, explanation.cause)
      }
    }
  } by {
    if not is_quarantined(interview.company, message) {
      followed_visits_are_enough(
        interview.company, interview.caller, found.followed, message, real, case.visits,
        explanation.cause,
      )
    }
  }
}
