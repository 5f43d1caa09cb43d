// Every allowance for a call that an older page kept. The settings in one are read as any saved
// settings are, by settings.stet.
import ./kept_call { Call, Kept }
import ./kept_cause { KeptCause }
import ./mail/message { Detail }
import ./trace/causes { Cause }
import ./trace/stage { Stage }

// When only a few words of the subject could be offered again, a flag said that they were.
pub fn taken_back_in(kept: Kept) -> List<Detail> {
  if kept.is_rewording { [:subject] } else { copy kept.taken_back }
}

// A colleague's forwarding used to be blamed with no word of the rule behind it.
pub fn is_old_name_of(cause: Cause, chosen: KeptCause?) -> Bool {
  cause is :skipped(id, :forwarding) | :missed(id) and chosen == KeptCause.forwarded(id.mailbox)
}

// A call that was fixed before there was a filter may lack the answers to reach its conclusion. It
// stays as a record of its notes and its fix, with no step to take.
pub fn is_bare_record(call: Call, stage: Stage) -> Bool {
  call.is_closed() and stage is not :conclude(_)
}
