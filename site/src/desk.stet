// The calls that are under way.
import ./demo/harbor_finch { original }
import ./demo/tickets { Ticket }
import ./mail/message { Address }
import ./settings
import ./trace/fixes { Fix }
import ./trace/interview { Interview }

// A call is about a ticket, or is a walk-in, where the technician supplies all the answers.
pub data Line { caller: Address, ticket: Ticket? = none }

fn Line.id(self) -> Text {
  if @ticket is some(ticket) { "{ticket.number}" } else { @caller }
}

// Once a fix is applied, the interview keeps the settings that lost the message, as a record.
pub data Call { interview: Interview, applied: Fix? = none, has_lost_looks: Bool = false }

var calls = Map<Text, Call>()

pub fn call_on(line: Line) -> Call {
  call = @calls.get(line.id())
    else return Call { interview: Interview { company: settings.company, caller: line.caller } }
  if call.interview.company == settings.company { return Call { interview: call.interview } }
  if call.applied is not none { return call }

  // The answers are still true of the message, but other settings would have put it elsewhere.
  Call {
    interview: Interview { ..call.interview, company: settings.company, looks: [] },
    has_lost_looks: not call.interview.looks.is_empty(),
  }
}

pub fn update(line: Line, change: fn(edit Interview)) {
  var interview = call_on(line).interview
  change(edit interview)
  @calls[line.id()] = Call { interview }
}

pub fn apply(line: Line, fix: Fix) {
  call = call_on(line)
  if call.applied is not none { return }
  if settings.replace(fix.applied_to(call.interview.company)) {
    @calls[line.id()] = Call { interview: call.interview, applied: fix }
  }
}

// Undoing puts back the interview's settings, which would lose any change made since the fix.
pub fn can_undo(call: Call) -> Bool {
  call.applied is some(fix) and fix.applied_to(call.interview.company) == settings.company
}

pub fn undo(line: Line) {
  call = call_on(line)
  if can_undo(call) and settings.replace(call.interview.company) {
    @calls[line.id()] = Call { interview: call.interview }
  }
}

pub fn start_over(line: Line) { _ = @calls.swap_remove(line.id()) }

pub fn reset() {
  if settings.replace(original) { @calls.clear() }
}
