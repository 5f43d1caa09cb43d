// The words of a fix and its preview.
import ../mail/company { Company }
import ../mail/delivery { Ending }
import ../mail/message { Address }
import ../trace/causes { RuleId }
import ../trace/fixes { Fix, rule_at }
import ../trace/preview { Preview }
import ./names { ending_name, listed, short, who, whose }
import ./settings { rule_text, test_text }

pub fn fix_title(company: Company, fix: Fix) -> Text {
  match fix {
    :add_exception(id, test) => "Skip {quoted(company, id)} when {test_text(company, test)}"
    :add_first_rule(mailbox, rule) => "Give {who(company, mailbox)} a new first rule, “{rule.name}”"
    :turn_off(id) => "Turn off {whose(company, id.mailbox)} rule {quoted(company, id)}"
    :turn_on(id) => "Turn on {whose(company, id.mailbox)} rule {quoted(company, id)}"
    :forward_instead(id) => "Have {quoted(company, id)} forward a copy instead"
    :move_up(id, to) =>
      "Move {quoted(company, id)} above {quoted(company, RuleId { ..id, position: to })}"
    :stop_stopping(id) => "Let later rules run after {quoted(company, id)}"
    :keep_copy(mailbox) => "Keep a copy in {whose(company, mailbox)} mailbox"
    :stop_forwarding(mailbox) => "Turn off {whose(company, mailbox)} forwarding"
    :accept_outsiders(group) => "Let anyone write to {short(company, group)}"
    :add_member(group, member) => "Add {who(company, member)} to {short(company, group)}"
  }
}

// The rule that a fix writes or rewrites, as it would read afterward.
pub fn rule_after(company: Company, fix: Fix) -> Text? {
  match fix {
    :add_first_rule(_, rule) => rule_text(company, rule)
    :add_exception(id, _) | :forward_instead(id) | :stop_stopping(id) =>
      rule_text(company, rule_at(fix.applied_to(company), id))
    else => none
  }
}

// A rule's name, and its number too if another in that mailbox has the same name.
fn quoted(company: Company, id: RuleId) -> Text {
  name = rule_at(company, id).name
  namesakes = company.known_mailbox(id.mailbox).rules.count(rule => rule.name == name)
  if namesakes > 1 { "“{name}” (number {id.position + 1})" } else { "“{name}”" }
}

pub fn effect_text(company: Company, caller: Address, preview: Preview) -> Text {
  inbox = "{whose(company, caller)} Inbox"
  elsewhere = preview.other_folders
  match preview.effect {
    :works => "A message like this one would get to {inbox}."
    :may_work if elsewhere.is_empty() =>
      "Whether it would get to {inbox} depends on details that aren’t known."
    :may_work => "It might get to {inbox}, or go to {listed(elsewhere, "or")}. That depends on details that aren’t known."
    :fails_to_work if elsewhere.is_empty() => "It still wouldn’t get to {inbox}."
    :fails_to_work => "It still wouldn’t get to {inbox}, but could go to {listed(elsewhere, "or")}."
  }
}

pub fn endings_text(company: Company, endings: [Ending]) -> Text {
  endings.map(ending => ending_name(company, ending)).join(", ")
}
