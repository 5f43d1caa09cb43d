// Rules and other settings, as sentences.
import ../mail/company { Company, Forwarding }
import ../mail/message { Test }
import ../mail/rules { Action, Rule }
import ./names { listed, short }

pub fn test_text(company: Company, test: Test) -> Text {
  match test {
    :from(sender) => "it’s from {company.name_of(sender)}"
    :from_domain(domain) if domain == company.domain => "it’s from inside the company"
    :from_domain(domain) => "it’s from anyone at {domain}"
    :sent_to(address) => "it was sent to {short(company, address)}"
    :subject_has(phrase) => "the subject contains “{phrase}”"
    :has_attachments => "it has attachments"
    :has_large_attachments => "its attachments are over 10 MB"
  }
}

fn action_text(company: Company, action: Action) -> Text {
  match action {
    :move(folder) => "move it to {folder}"
    :forward(to) => "forward a copy to {short(company, to)}"
    :redirect(to) => "redirect it to {short(company, to)}"
  }
}

pub fn rule_text(company: Company, rule: Rule) -> Text {
  conditions =
    rule.conditions.filter(it => not it.is_exception).map(it => test_text(company, it.test))
  exceptions = rule.conditions.filter(it => it.is_exception).map(it => test_text(company, it.test))

  var text = if conditions.is_empty() { "For any message" } else { "If {listed(conditions)}" }
  if not exceptions.is_empty() { text.add(", unless {listed(exceptions, "or")}") }
  text.add(", {action_text(company, rule.action)}")
  text.add(if rule.stops { ", and stop." } else { "." })
  text
}

pub fn forwarding_text(company: Company, forwarding: Forwarding) -> Text {
  "Forward everything to {short(company, forwarding.to)}, and keep {if forwarding.keeps_copy { "a" } else { "no" }} copy."
}
