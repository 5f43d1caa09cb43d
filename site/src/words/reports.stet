// The words of a conclusion.
import ../mail/company { Company }
import ../mail/delivery { quarantine }
import ../mail/junk { Junk }
import ../mail/message { Address, Detail }
import ../mail/rules { Rule }
import ../trace/causes { Cause, RuleId, ways_to }
import ../trace/fixes { rule_at }
import ../trace/forks { must_match }
import ../trace/interview { Interview, Look }
import ../trace/stage { Explanation, Outcome, open_details }
import ./names {
  ending_name, entry_name, filter_rule_name, listed, noun, rule_name, short, who, whose,
}
import ./settings { entry_text, filter_rule_text, forwarding_text, rule_text }

// The setting that's responsible, and what it says. A filter rule has no owner.
pub data Setting { owner: Address?, name: Text, text: Text }

// How a conclusion tells of its cause.
pub data Report { stamp: Text, headline: Text, story: Text, setting: Setting? = none }

pub fn report_on(company: Company, caller: Address, cause: Cause) -> Report {
  match cause {
    :in_inbox => Report {
      stamp: "Delivered",
      headline: "It’s in {whose(company, caller)} Inbox",
      story: "No setting got in its way. Check that the Inbox isn’t filtered, or sorted in some odd order.",
    }
    :quarantined(position) => quarantined(company, position)
    :junked(mailbox, why) => junked(company, mailbox, why)
    :filed(id) => filed(company, id)
    :redirected(id) => redirected(company, id)
    :forwarded(mailbox) => forwarded(company, mailbox)
    :refused(group) => refused(company, caller, group)
    :hidden(id, stop) => hidden(company, caller, id, RuleId { ..id, position: stop })
    :skipped(id, why) => skipped(company, caller, id, why)
    :bypassed(id) => bypassed(company, caller, id)
    :missed(id) => missed(company, caller, id)
    :left_out(address) => left_out(company, caller, address)
  }
}

// What an explanation takes for granted.
pub fn caveats(interview: Interview, explanation: Explanation) -> List<Text> {
  [doubt_of_match(interview.company, explanation), doubt_of_address(interview)].filter_map(it => it)
}

// The details of a rule that's hidden or off aren't asked about, so it may not be known to match.
fn doubt_of_match(company: Company, explanation: Explanation) -> Text? {
  (id, even_so) = match explanation.cause {
    :hidden(rule, _) => (rule, "without the stop")
    :skipped(rule, _) => (rule, "if the message weren’t junk")
    :bypassed(rule) => (rule, "without the forwarding")
    :missed(rule) if not rule_at(company, rule).is_on => (rule, "if it were on")
    else => return none
  }

  turned_on = Rule { ..rule_at(company, id), is_on: true }
  if explanation.cases.all(it => must_match(it.facts, turned_on)) { return none }
  "Rule {id.position + 1} might not have matched even {even_so}."
}

// With no address, an explanation rests on the message having been sent this way at all. Only a
// copy in a mailbox that leads to the caller shows that it was.
fn doubt_of_address(interview: Interview) -> Text? {
  (company, caller) = (interview.company, interview.caller)
  if interview.address is not none or interview.has_found_it_at(ways_to(company, caller)) {
    return none
  }

  seen = if interview.looks.has(Look { place: quarantine, is_there: true }) {
    "It was found only in Quarantine"
  } else if interview.has_found_it() {
    "It was found only in a colleague’s mailbox"
  } else {
    "Nobody has seen the message"
  }

  "{seen}, so this assumes that it was sent to an address that leads to {who(company, caller)}."
}

// What the list of endings doesn't say for itself: that it leaves copies out, or why it's empty.
pub fn about_endings(company: Company, explanation: Explanation) -> Text? {
  (has_none, others) = (explanation.endings(company).is_empty(), explanation.unfollowed())
  if others.is_empty() {
    return if has_none { "Nowhere. No mailbox on its path kept a copy." } else { none }
  }

  var text = if has_none { "No mailbox on the route that’s shown kept a copy. " } else { "" }
  for (is_certain, went) in [(true, "also went"), (false, "may also have gone")] {
    names = others.filter(it => it.is_certain == is_certain).map(it => short(company, it.what))
    if not names.is_empty() { text.add("It {went} to {listed(names)}. ") }
  }

  text + "Colleagues’ copies aren’t followed."
}

// What to find out, if there are several explanations. It follows another sentence.
pub fn how_to_settle(details: [Detail]) -> Text {
  if details.is_empty() { return "" }
  " Finding out the {listed(details.map(detail => Text(noun(detail))))} could settle it."
}

// The conclusion as plain text, to paste into a real ticket. `shown` is one of the explanations.
pub fn summary(interview: Interview, explanations: [Explanation], shown: Explanation) -> Text {
  claim if explanations.size > 1 {
    result.starts_with("This is one of {explanations.size} possible explanations.")
  }

  var text = account_of(interview, shown)
  if explanations.size == 1 { return text }

  for other in explanations {
    if other.cause == shown.cause { continue }
    report = report_on(interview.company, interview.caller, other.cause)
    text.add("\nOr else: {report.headline}.")
    if report.setting is some(setting) { text.add(" Responsible in that case: {setting.name}.") }
  }

  advice = how_to_settle(open_details(interview.company, explanations))
  "This is one of {explanations.size} possible explanations.{advice}\n{text}"
}

fn account_of(interview: Interview, explanation: Explanation) -> Text {
  company = interview.company
  report = report_on(company, interview.caller, explanation.cause)
  var lines: List<Text> = ["{report.headline}. {report.story}"]
  if report.setting is some(setting) { lines.push("Responsible: {setting.name}. {setting.text}") }
  lines.append(other_junk_settings(company, explanation))
  for circle in explanation.loops() {
    members = circle.members.map(it => if circle.doubtful.has(it) { "{it} (perhaps)" } else { it })
    lines.push(
      "{if circle.is_certain { "Looped" } else { "May have looped" }} through: {members.join(", ")}"
    )
  }

  for ending in explanation.endings(company) {
    lines.push(
      "{if ending.is_certain { "Ended" } else { "May have ended" }} up: {ending_name(company, ending.what)}"
    )
  }

  if about_endings(company, explanation) is some(text) { lines.push(text) }
  lines.append(caveats(interview, explanation))
  lines.join("\n")
}

// The filter rules and entries that acted on the message, apart from the one that's responsible.
fn other_junk_settings(company: Company, explanation: Explanation) -> List<Text> {
  cause = explanation.cause
  var lines = List<Text>()
  for Outcome { what: position, is_certain } in explanation.catchers() {
    if position == cause.filter_rule() { continue }
    lines.push(
      "{if is_certain { "Marked" } else { "May have been marked" }} as junk by: {filter_rule_name(company, position)}"
    )
  }

  for Outcome { what: (mailbox, party), is_certain } in explanation.entries() {
    if mailbox == cause.owner() and party == cause.entry() { continue }
    lines.push(
      "{if is_certain { "Matched" } else { "May have matched" }}: {entry_name(company, mailbox, party)}"
    )
  }

  lines
}

fn rule_setting(company: Company, id: RuleId) -> Setting {
  Setting {
    owner: id.mailbox,
    name: rule_name(company, id),
    text: rule_text(company, rule_at(company, id)),
  }
}

fn filter_setting(company: Company, position: Size) -> Setting {
  Setting {
    owner: none,
    name: filter_rule_name(company, position),
    text: filter_rule_text(company, company.filter[position]),
  }
}

fn junk_setting(company: Company, mailbox: Address, why: Junk) -> Setting {
  match why {
    :marked(position) => filter_setting(company, position)
    :blocked(party) => Setting {
      owner: mailbox,
      name: entry_name(company, mailbox, party),
      text: entry_text(company, party, :blocked),
    }
  }
}

fn quarantined(company: Company, position: Size) -> Report {
  Report {
    stamp: "Quarantined",
    headline: "The company filter quarantined it",
    story: "It came from outside, and this was the first filter rule to match. It got to no group or mailbox, and the sender got no bounce.",
    setting: filter_setting(company, position),
  }
}

fn junked(company: Company, mailbox: Address, why: Junk) -> Report {
  (headline, reason) = match why {
    :blocked(_) => ("{who(company, mailbox)} has blocked its sender", "blocked")
    :marked(_) => ("The company filter marked it as junk", "not on the safe list")
  }

  Report {
    stamp: "Junk",
    headline,
    story: "It did get to {whose(company, mailbox)} mailbox, where its sender is {reason}. So it went to Junk, and ran no rules.",
    setting: junk_setting(company, mailbox, why),
  }
}

fn never_ran(company: Company, caller: Address, id: RuleId, reason: Str) -> Text {
  "Rule {id.position + 1}, “{rule_at(company, id).name}”, is what passes mail on toward {who(company, caller)}. It never ran, because {reason}."
}

fn skipped(company: Company, caller: Address, id: RuleId, why: Junk) -> Report {
  Report {
    stamp: "Held up",
    headline: "{whose(company, id.mailbox)} mailbox took it for junk",
    story: never_ran(company, caller, id, "junk runs no rules"),
    setting: junk_setting(company, id.mailbox, why),
  }
}

fn filed(company: Company, id: RuleId) -> Report {
  :move(folder) = rule_at(company, id).action else panic("only a move files a message")
  Report {
    stamp: "Misfiled",
    headline: "A rule moved it to {folder}",
    story: "It did get to {whose(company, id.mailbox)} mailbox, and this was the last rule to move it.",
    setting: rule_setting(company, id),
  }
}

fn redirected(company: Company, id: RuleId) -> Report {
  to = rule_at(company, id).action.target() else panic("a redirect has a target")
  var story =
    "It did get to {whose(company, id.mailbox)} mailbox, but a redirect leaves no copy behind."
  if not company.is_inside(to) {
    story.add(
      " If {who(company, id.mailbox)} didn’t make this rule, someone else has the password."
    )
  }

  Report {
    stamp: "Redirected",
    headline: "A rule sent it to {short(company, to)}",
    story,
    setting: rule_setting(company, id),
  }
}

fn forwarded(company: Company, mailbox: Address) -> Report {
  forwarding = company.known_mailbox(mailbox).forwarding else panic("the mailbox is forwarded")
  Report {
    stamp: "Forwarded",
    headline: "{whose(company, mailbox)} mail all goes to {short(company, forwarding.to)}",
    story: "The mailbox keeps no copy, so none of its folders or rules ever saw the message.",
    setting: Setting {
      owner: mailbox,
      name: "{whose(company, mailbox)} forwarding",
      text: forwarding_text(company, forwarding),
    },
  }
}

fn bypassed(company: Company, caller: Address, id: RuleId) -> Report {
  Report {
    ..forwarded(company, id.mailbox),
    story: never_ran(company, caller, id, "forwarding that keeps no copy skips every rule"),
  }
}

fn refused(company: Company, caller: Address, group: Address) -> Report {
  Report {
    stamp: "Bounced",
    headline: "{short(company, group)} turned it away",
    story: "The sender is outside the company, so they got a bounce and {who(company, caller)} got nothing.",
    setting: Setting {
      owner: group,
      name: "Who may write to {short(company, group)}",
      text: "Only people inside the company.",
    },
  }
}

fn hidden(company: Company, caller: Address, id: RuleId, stop: RuleId) -> Report {
  Report {
    stamp: "Held up",
    headline: "A stop rule held it in {whose(company, id.mailbox)} mailbox",
    story: never_ran(company, caller, id, "a rule above it said to stop"),
    setting: rule_setting(company, stop),
  }
}

fn missed(company: Company, caller: Address, id: RuleId) -> Report {
  trouble = if rule_at(company, id).is_on {
    "the message didn’t match it"
  } else {
    "it’s turned off"
  }

  Report {
    stamp: "Held up",
    headline: "{whose(company, id.mailbox)} mailbox never passed it on",
    story: "This rule is what passes mail on toward {who(company, caller)}, but {trouble}.",
    setting: rule_setting(company, id),
  }
}

fn left_out(company: Company, caller: Address, address: Address) -> Report {
  (name, list) = (who(company, caller), short(company, address))
  story = if ways_to(company, caller).has(address) {
    "Mail to that address gets to {name} only by way of a rule that this message doesn’t match."
  } else {
    "Nothing leads from that address to {whose(company, caller)} mailbox."
  }

  group = company.group(address) else return Report {
    stamp: "Wrong address",
    headline: "It went to {list}, and not to {name}",
    story,
  }

  members = group.members.map(member => who(company, member))
  Report {
    stamp: "Not on the list",
    headline: "{name} isn’t in {list}",
    story,
    setting: Setting {
      owner: address,
      name: "The members of {list}",
      text: if members.is_empty() { "Nobody." } else { "{listed(members)}." },
    },
  }
}
