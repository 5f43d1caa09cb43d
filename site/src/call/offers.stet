// The answers that a call offers to take without asking for them.
import ../kept_call { Call }
import ../mail/message { Detail }
import ../trace/interview { Interview }
import ../trace/stage { Stage }

// These are offered only once they've been taken back. The address is offered whenever it's
// unknown, so nothing has to remember that it was given.
const offered_again: List<Detail> = [:sender, :subject, :attachments]

pub data Offers { has_address: Bool = false, replacements: List<Detail> = [] }

// The question on show isn't offered as well, and a closed call offers nothing.
pub fn offers_on(call: Call, stage: Stage) -> Offers {
  if call.is_closed() { return Offers {} }

  asked = if stage is :ask(question) { question.detail } else { none }
  Offers {
    has_address: call.interview.address is none and asked != Detail.address,
    replacements: offered_again.filter(detail => call.taken_back.has(detail) and asked != detail),
  }
}

// Of the details that have ever been answered, those that are waiting to be replaced.
pub fn taken_back(answered: [Detail], interview: Interview) -> List<Detail> {
  answered.filter(detail => offered_again.has(detail) and not interview.asked.has(detail))
}
