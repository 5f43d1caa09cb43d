// The name by which a call keeps the explanation that's on show.
import json { Json }
import ./mail/junk { Junk }
import ./mail/message { Address }
import ./mail/rules { RuleId }
import ./trace/causes { Cause }

// It's a Cause in the shape that tabs have saved, where each way to skip a rule stands by itself.
pub type KeptCause =
  | in_inbox
  | quarantined(position: Size)
  | junked(mailbox: Address, why: Junk)
  | filed(RuleId)
  | redirected(RuleId)
  | forwarded(mailbox: Address)
  | refused(group: Address)
  | skipped_by_stop(rule: RuleId, stop: Size)
  | skipped_as_junk(rule: RuleId, why: Junk)
  | skipped_by_forwarding(RuleId)
  | missed(RuleId)
  | left_out(Address)

pub KeptCause is Json {
  skipped_by_stop as "hidden"
  skipped_as_junk as "skipped"
  skipped_by_forwarding as "bypassed"
}

pub fn KeptCause.of(cause: Cause) -> KeptCause {
  match cause {
    :in_inbox => :in_inbox
    :quarantined(position) => :quarantined(position)
    :junked(mailbox, why) => :junked(mailbox, why)
    :filed(id) => :filed(id)
    :redirected(id) => :redirected(id)
    :forwarded(mailbox) => :forwarded(mailbox)
    :refused(group) => :refused(group)
    :skipped(id, :stop_rule(stop)) => :skipped_by_stop(id, stop)
    :skipped(id, :junk(why)) => :skipped_as_junk(id, why)
    :skipped(id, :forwarding) => :skipped_by_forwarding(id)
    :missed(id) => :missed(id)
    :left_out(address) => :left_out(address)
  }
}

// So choosing one explanation never shows another.
pub proof fn no_two_causes_share_a_name(one: Cause, other: Cause) {
  claim (KeptCause.of(one) == KeptCause.of(other)) == (one == other)
}
