// Rules and other settings, as sentences.
import ../mail/company { Company, Forwarding }
import ../mail/filter { FilterAction, FilterRule }
import ../mail/junk { Party, Standing }
import ../mail/message { Test }
import ../mail/rules { Action, Condition, Rule }
import ./names { listed, short }

pub fn test_text(company: Company, test: Test) -> Text {
  match test {
    :from(sender) => "it’s from {company.name_of(sender)}"
    :from_domain(domain) if domain == company.domain => "it’s from inside the company"
    :from_domain(domain) => "it’s from anyone at {domain}"
    :sent_to(address) => "it was sent to {short(company, address)}"
    :subject_has(phrase) => "the subject contains “{phrase}”"
    :has_attachments => "it has attachments"
    :has_large_attachments => "its attachments are over 10 MB"
  }
}

fn action_text(company: Company, action: Action) -> Text {
  match action {
    :move(folder) => "move it to {folder}"
    :forward(to) => "forward a copy to {short(company, to)}"
    :redirect(to) => "redirect it to {short(company, to)}"
  }
}

pub table filter_action_text(action: FilterAction) -> Str {
  :quarantine => "quarantine it"
  :mark       => "mark it as junk"
}

fn conditions_text(company: Company, all: [Condition]) -> Text {
  conditions = all.filter(it => not it.is_exception).map(it => test_text(company, it.test))
  exceptions = all.filter(it => it.is_exception).map(it => test_text(company, it.test))

  var text = if conditions.is_empty() { "For any message" } else { "If {listed(conditions)}" }
  if not exceptions.is_empty() { text.add(", unless {listed(exceptions, "or")}") }
  text
}

pub fn rule_text(company: Company, rule: Rule) -> Text {
  end = if rule.stops { ", and stop." } else { "." }
  "{conditions_text(company, rule.conditions)}, {action_text(company, rule.action)}{end}"
}

pub fn filter_rule_text(company: Company, rule: FilterRule) -> Text {
  "{conditions_text(company, rule.conditions)}, {filter_action_text(rule.action)}."
}

pub fn entry_text(company: Company, party: Party, standing: Standing) -> Text {
  judged = if standing == :blocked { "it’s junk" } else { "it isn’t junk" }
  "If {test_text(company, party.test())}, {judged}."
}

pub fn forwarding_text(company: Company, forwarding: Forwarding) -> Text {
  "Forward everything to {short(company, forwarding.to)}, and keep {if forwarding.keeps_copy { "a" } else { "no" }} copy."
}
