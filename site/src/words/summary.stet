// The summary of a conclusion that a technician can copy.
import ../mail/company { Company }
import ../trace/explanations { Explanation, Outcome, open_details }
import ../trace/interview { Interview }
import ./caveats { about_endings, caveats, how_to_settle }
import ./names { ending_name, entry_name, filter_rule_name }
import ./reports { report_on }

// The conclusion as plain text, to paste into a real ticket. `shown` is one of the explanations.
pub fn summary(interview: Interview, explanations: [Explanation], shown: Explanation) -> Text {
  claim if explanations.size > 1 {
    result.starts_with("This is one of {explanations.size} possible explanations.")
  }

  var text = account_of(interview, shown)
  if explanations.size == 1 { return text }

  for other in explanations {
    if other.cause == shown.cause { continue }
    report = report_on(interview.company, interview.caller, other.cause)
    text.add("\nOr else: {report.headline}.")
    if report.setting is some(setting) { text.add(" Responsible in that case: {setting.name}.") }
  }

  advice = how_to_settle(open_details(interview.company, explanations))
  "This is one of {explanations.size} possible explanations.{advice}\n{text}"
}

fn account_of(interview: Interview, explanation: Explanation) -> Text {
  company = interview.company
  report = report_on(company, interview.caller, explanation.cause)
  var lines: List<Text> = ["{report.headline}. {report.story}"]
  if report.setting is some(setting) { lines.push("Responsible: {setting.name}. {setting.text}") }
  lines.append(other_junk_settings(company, explanation))
  for its_loop in explanation.loops() {
    members =
      its_loop.members.map(it => if its_loop.doubtful.has(it) { "{it} (perhaps)" } else { it })
    lines.push(
      "{if its_loop.is_certain { "Looped" } else { "May have looped" }} through: {members.join(", ")}"
    )
  }

  for ending in explanation.endings(company) {
    lines.push(
      "{if ending.is_certain { "Ended" } else { "May have ended" }} up: {ending_name(company, ending.what)}"
    )
  }

  if about_endings(company, explanation) is some(text) { lines.push(text) }
  lines.append(caveats(interview, explanation))
  lines.join("\n")
}

// The filter rules and entries that acted on the message, apart from the one that's responsible.
fn other_junk_settings(company: Company, explanation: Explanation) -> List<Text> {
  cause = explanation.cause
  var lines = List<Text>()
  for Outcome { what: position, is_certain } in explanation.catchers() {
    if position == cause.filter_rule() { continue }
    lines.push(
      "{if is_certain { "Marked" } else { "May have been marked" }} as junk by: {filter_rule_name(company, position)}"
    )
  }

  for Outcome { what: (mailbox, party), is_certain } in explanation.entries() {
    if mailbox == cause.owner() and party == cause.entry() { continue }
    lines.push(
      "{if is_certain { "Matched" } else { "May have matched" }}: {entry_name(company, mailbox, party)}"
    )
  }

  lines
}
