// What a conclusion isn't sure of. The page and the copied summary both say all of it.
import ../mail/company { Company, rule_at, ways_to }
import ../mail/delivery { quarantine }
import ../mail/message { Detail }
import ../mail/rules { Rule }
import ../trace/explanations { Explanation }
import ../trace/forks { must_match }
import ../trace/interview { Interview, Look }
import ./names { listed, noun, short, who }

// What an explanation takes for granted.
pub fn caveats(interview: Interview, explanation: Explanation) -> List<Text> {
  [doubt_of_match(interview.company, explanation), doubt_of_address(interview)].filter_map(it => it)
}

// A rule's details aren't asked about if it's skipped by a stop rule, as junk or by forwarding, or
// if it's off. So it may not be known to match.
fn doubt_of_match(company: Company, explanation: Explanation) -> Text? {
  (id, even_so) = match explanation.cause {
    :skipped(rule, :stop_rule(_)) => (rule, "without the stop")
    :skipped(rule, :junk(_)) => (rule, "if the message weren’t junk")
    :skipped(rule, :forwarding) => (rule, "without the forwarding")
    :missed(rule) if not rule_at(company, rule).is_on => (rule, "if it were on")
    else => return none
  }

  turned_on = Rule { ..rule_at(company, id), is_on: true }
  if explanation.cases.all(it => must_match(it.facts, turned_on)) { return none }
  "Rule {id.position + 1} might not have matched even {even_so}."
}

// With no address, an explanation rests on the message having been sent this way at all. Only a
// copy in a mailbox that leads to the caller shows that it was.
fn doubt_of_address(interview: Interview) -> Text? {
  (company, caller) = (interview.company, interview.caller)
  if interview.address is not none or interview.has_found_it_at(ways_to(company, caller)) {
    return none
  }

  seen = if interview.looks.has(Look { place: quarantine, is_there: true }) {
    "It was found only in Quarantine"
  } else if interview.has_found_it() {
    "It was found only in a colleague’s mailbox"
  } else {
    "Nobody has seen the message"
  }

  "{seen}, so this assumes that it was sent to an address that leads to {who(company, caller)}."
}

// What the list of endings doesn't say for itself: that it leaves copies out, or why it's empty.
pub fn about_endings(company: Company, explanation: Explanation) -> Text? {
  (has_none, others) = (explanation.endings(company).is_empty(), explanation.unfollowed())
  if others.is_empty() {
    return if has_none { "Nowhere. No mailbox on its path kept a copy." } else { none }
  }

  var text = if has_none { "No mailbox on the route that’s shown kept a copy. " } else { "" }
  for (is_certain, went) in [(true, "also went"), (false, "may also have gone")] {
    names = others.filter(it => it.is_certain == is_certain).map(it => short(company, it.what))
    if not names.is_empty() { text.add("It {went} to {listed(names)}. ") }
  }

  text + "Colleagues’ copies aren’t followed."
}

// What to find out, if there are several explanations. It follows another sentence.
pub fn how_to_settle(details: [Detail]) -> Text {
  if details.is_empty() { return "" }
  " Finding out the {listed(details.map(detail => Text(noun(detail))))} could settle it."
}
