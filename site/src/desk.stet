// The calls that are under way in this tab.
import json { Json }
import storage
import ./call/offers
import ./demo/harbor_finch { original }
import ./demo/tickets { Ticket }
import ./kept_call { Call }
import ./kept_cause { KeptCause }
import ./mail/message { Address }
import ./settings
import ./trace/causes { Cause }
import ./trace/fixes { Fix }
import ./trace/interview { Interview }

// A call is about a ticket, or is a walk-in, where the technician supplies all the answers.
pub data Line { caller: Address, ticket: Ticket? = none }

fn Line.id(self) -> Text {
  if @ticket is some(ticket) { "{ticket.number}" } else { @caller }
}

// Each call is a text of its own, so that one that can't be read doesn't take the others with it.
data Calls { texts: Map<Text, Text> = Map() }
Calls is Json

// Calls are always read from here, so the page shows just what a reload would.
live calls = storage.slot("calls", Calls {}, area: :session)

// The call as it was left, whatever has happened to the settings since.
fn as_kept(line: Line) -> Call {
  if @calls.value.texts.get(line.id()) is some(text)
      and Call.from_text(line.caller, text) is some(call) {
    return call
  }

  Call { interview: Interview { company: settings.company, caller: line.caller } }
}

fn keep(line: Line, call: Call) {
  (id, text) = (line.id(), call.to_text())
  @calls.change(it => it.texts[id] = text)
}

pub fn call_on(line: Line) -> Call {
  call = as_kept(line)
  if call.interview.company == settings.company { return Call { ..call, applied: none } }
  if call.is_closed() { return call }

  // The answers are still true of the message, but other settings would have put it elsewhere.
  Call {
    ..call,
    interview: Interview { ..call.interview, company: settings.company, looks: [] },
    has_lost_looks: not call.interview.looks.is_empty(),
  }
}

pub fn update(line: Line, change: fn(edit Interview)) {
  var call = Call { ..call_on(line), applied: none }
  answered = call.taken_back + call.interview.asked
  change(edit call.interview)
  call.taken_back = offers.taken_back(answered, call.interview)
  keep(line, call)
}

pub fn choose(line: Line, cause: Cause) {
  keep(line, Call { ..as_kept(line), chosen: KeptCause.of(cause) })
}

pub fn apply(line: Line, fix: Fix) {
  call = call_on(line)
  if call.is_closed() { return }
  if settings.replace(fix.applied_to(call.interview.company)) {
    keep(line, Call { ..call, applied: fix })
  }
}

// Undoing puts back the interview's settings, which would lose any change made since the fix.
pub fn can_undo(call: Call) -> Bool {
  call.applied is some(fix) and fix.applied_to(call.interview.company) == settings.company
}

pub fn undo(line: Line) {
  call = call_on(line)
  if can_undo(call) and settings.replace(call.interview.company) {
    keep(line, Call { ..call, applied: none })
  }
}

pub fn start_over(line: Line) { @calls.change(it => _ = it.texts.swap_remove(line.id())) }

pub fn reset() {
  if settings.replace(original) { @calls.set(Calls {}) }
}
