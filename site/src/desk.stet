// The page's state: the company's settings, and the calls that are under way.
import ./demo/harbor_finch { original }
import ./demo/tickets { Ticket }
import ./mail/message { Address }
import ./trace/interview { Interview }

// A call is about a ticket, or is a walk-in, where the technician supplies all the answers.
pub data Line { caller: Address, ticket: Ticket? = none }

fn Line.id(self) -> Text {
  if @ticket is some(ticket) { "{ticket.number}" } else { @caller }
}

pub live company = original

var calls = Map<Text, Interview>()

pub fn interview_on(line: Line) -> Interview {
  @calls.get(line.id()) else Interview { company: @company, caller: line.caller }
}

pub fn update(line: Line, change: fn(edit Interview)) {
  var interview = interview_on(line)
  change(edit interview)
  @calls[line.id()] = interview
}

pub fn start_over(line: Line) { _ = @calls.swap_remove(line.id()) }
