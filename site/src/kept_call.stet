// A call, and the text in which a tab keeps it through a reload.
import json { Json }
import ./kept_cause { KeptCause }
import ./mail/company { Company }
import ./mail/delivery { Place, quarantine }
import ./mail/message { Address, Detail }
import ./old_calls
import ./settings { Changes, changes_in, with_changes }
import ./trace/causes { Cause }
import ./trace/fixes { Fix }
import ./trace/interview { Answer, Interview, Look }

pub data Call {
  // Once a fix is applied, the interview keeps the settings that lost the message, as a record.
  interview: Interview,
  applied: Fix? = none,
  // The explanation that's on show, if there are several.
  chosen: KeptCause? = none,
  has_lost_looks: Bool = false,
  // The answers that were taken back, and that call/offers.stet offers to replace.
  taken_back: List<Detail> = [],
}

// A closed call takes no more answers or looks, unless its fix is undone.
pub fn Call.is_closed(self) -> Bool { @applied is not none }

pub fn Call.has_chosen(self, cause: Cause) -> Bool {
  @chosen == KeptCause.of(cause) or old_calls.is_old_name_of(cause, @chosen)
}

// `settings` are those that the looks were made under, so that a later change is noticed.
pub data Kept {
  settings: Changes,
  answers: List<Answer>,
  looks: List<Look>,
  applied: Fix?,
  chosen: KeptCause?,
  taken_back: List<Detail> = [],
  // Only an older page set this.
  is_rewording: Bool = false,
}

Kept is Json { is_saved = true }

pub fn Call.to_text(self) -> Text {
  json.encode(Kept {
    settings: changes_in(@interview.company),
    answers: @interview.answers(),
    looks: @interview.looks,
    applied: @applied,
    chosen: @chosen,
    taken_back: @taken_back,
  })
}

// Gives none if the text is damaged, or names an address or a rule that isn't there.
pub fn Call.from_text(caller: Address, text: Str) -> Call? {
  kept = try json.try_decode<Kept>(text)
  company = with_changes(kept.settings)
  var interview = Interview { company, caller }
  for answer in kept.answers { interview.answer(answer) }
  for look in kept.looks { interview.look(look.place, look.is_there) }

  if interview.address is some(address) and not company.entries.has(address) { return none }
  if not kept.looks.all(look => is_place_in(company, look.place)) { return none }
  if kept.applied is some(fix) and not fix.fits(company) { return none }
  taken_back = old_calls.taken_back_in(kept)
  Call { interview, applied: kept.applied, chosen: kept.chosen, taken_back }
}

fn is_place_in(company: Company, place: Place) -> Bool {
  if place.mailbox is some(owner) {
    company.mailbox(owner) is not none
  } else {
    place == quarantine
  }
}
