// The words of a fix and its preview.
import ../mail/company { Company, rule_at }
import ../mail/delivery { Ending }
import ../mail/message { Address }
import ../mail/rules { RuleId }
import ../trace/fixes { Fix }
import ../trace/preview { Preview }
import ./names { ending_name, listed, short, who, whose }
import ./settings { filter_rule_text, rule_text, test_text }

pub fn fix_title(company: Company, fix: Fix) -> Text {
  match fix {
    :add_exception(id, test) => "Skip {quoted(company, id)} when {test_text(company, test)}"
    :add_first_rule(mailbox, rule) => "Give {who(company, mailbox)} a new first rule, “{rule.name}”"
    :turn_off(id) => "Turn off {whose(company, id.mailbox)} rule {quoted(company, id)}"
    :turn_on(id) => "Turn on {whose(company, id.mailbox)} rule {quoted(company, id)}"
    :forward_instead(id) => "Have {quoted(company, id)} forward a copy instead"
    :move_up(id, to) =>
      "Move {quoted(company, id)} above {quoted(company, RuleId { ..id, position: to })}"
    :stop_stopping(id) => "Let later rules run after {quoted(company, id)}"
    :keep_copy(mailbox) => "Keep a copy in {whose(company, mailbox)} mailbox"
    :stop_forwarding(mailbox) => "Turn off {whose(company, mailbox)} forwarding"
    :accept_outsiders(group) => "Let anyone write to {short(company, group)}"
    :add_member(group, member) => "Add {who(company, member)} to {short(company, group)}"
    :add_filter_exception(position, test) =>
      "Skip {quoted_in_filter(company, position)} when {test_text(company, test)}"
    :turn_off_filter_rule(position) =>
      "Turn off the filter rule {quoted_in_filter(company, position)}"
    :unblock(mailbox, party) =>
      "Remove {party.text()} from {whose(company, mailbox)} blocked senders"
    :make_safe(mailbox, sender) =>
      "Make {company.name_of(sender)} a safe sender for {who(company, mailbox)}"
  }
}

// The rule that a fix writes or rewrites, as it would read afterward.
pub fn rule_after(company: Company, fix: Fix) -> Text? {
  match fix {
    :add_first_rule(_, rule) => rule_text(company, rule)
    :add_exception(id, _) | :forward_instead(id) | :stop_stopping(id) =>
      rule_text(company, rule_at(fix.applied_to(company), id))
    :add_filter_exception(position, _) =>
      filter_rule_text(company, fix.applied_to(company).filter[position])
    else => none
  }
}

fn quoted(company: Company, id: RuleId) -> Text {
  quoted_among(company.known_mailbox(id.mailbox).rules.map(rule => rule.name), id.position)
}

fn quoted_in_filter(company: Company, position: Size) -> Text {
  quoted_among(company.filter.map(rule => rule.name), position)
}

// A rule's name, and its number too if another in its list has the same name.
fn quoted_among(names: [Text], position: Size) -> Text {
  name = names[position]
  namesakes = names.count(other => other == name)
  if namesakes > 1 { "“{name}” (number {position + 1})" } else { "“{name}”" }
}

pub fn effect_text(company: Company, caller: Address, preview: Preview) -> Text {
  inbox = "{whose(company, caller)} Inbox"
  elsewhere = preview.other_folders
  match preview.effect {
    :works => "A message like this one would get to {inbox}."
    :may_work if elsewhere.is_empty() =>
      "Whether it would get to {inbox} depends on details that aren’t known."
    :may_work => "It might get to {inbox}, or go to {listed(elsewhere, "or")}. That depends on details that aren’t known."
    :fails_to_work if elsewhere.is_empty() => "It still wouldn’t get to {inbox}."
    :fails_to_work => "It still wouldn’t get to {inbox}, but could go to {listed(elsewhere, "or")}."
  }
}

pub fn endings_text(company: Company, endings: [Ending]) -> Text {
  endings.map(ending => ending_name(company, ending)).join(", ")
}
