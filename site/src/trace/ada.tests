// Calls from Ada, who has a mailbox in each of the tests' small companies.
import ../mail/company { Entry }
import ../mail/delivery { Place }
import ../mail/filter { FilterRule }
import ../mail/message { Address }
import ../mail/office { office }
import ./explanations { Explanation }
import ./interview { Answer, Interview }
import ./stage { Stage, stage_of }
import ./survey { survey }

pub fn call_from_ada(
  entries: [(Address, Entry)],
  answers: [Answer] = [],
  filter: List<FilterRule> = [],
) -> Interview {
  var call = Interview { company: office(entries, filter), caller: "ada@in" }
  for answer in answers { call.answer(answer) }
  call
}

pub fn adas(folder: Str) -> Place { Place { mailbox: "ada@in", folder } }

pub fn stage_in(call: Interview) -> Stage { stage_of(call, survey(call)) }

pub fn explanations_of(call: Interview) -> List<Explanation> {
  :conclude(found) = stage_in(call) else panic("it isn't over")
  found
}

// Finds the message wherever it's first sought, which has to leave just one explanation.
pub fn concluded(take call: Interview) -> (Interview, Explanation) {
  if stage_in(call) is :look(places) { call.look(places[0], true) }
  [explanation] = explanations_of(call) else panic("there isn't one explanation")
  (call, explanation)
}
