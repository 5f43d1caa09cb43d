// The lists of rules that Settings edits in the same way: each mailbox's, and the company filter.
import ../mail/company { Company }
import ../mail/filter { FilterRule }
import ../mail/message { Address }
import ../mail/rules { Rule }
import ../words/settings { filter_rule_text, rule_text }

pub type Book = inbox(Address) | filter

pub type AnyRule = inbox(Rule) | filter(FilterRule)

pub fn AnyRule.name(self) -> Text {
  match self {
    :inbox(rule) => rule.name
    :filter(rule) => rule.name
  }
}

pub fn AnyRule.text(self, company: Company) -> Text {
  match self {
    :inbox(rule) => rule_text(company, rule)
    :filter(rule) => filter_rule_text(company, rule)
  }
}

pub fn AnyRule.is_on(self) -> Bool {
  match self {
    :inbox(rule) => rule.is_on
    :filter(rule) => rule.is_on
  }
}

pub fn AnyRule.switch(edit self, is_on: Bool) {
  match edit self {
    :inbox(rule) => rule.is_on = is_on
    :filter(rule) => rule.is_on = is_on
  }
}

pub fn Book.rules(self, company: Company) -> List<AnyRule> {
  match self {
    :inbox(address) => company.known_mailbox(address).rules.map(rule => AnyRule.inbox(rule))
    :filter => company.filter.map(rule => AnyRule.filter(rule))
  }
}

pub fn Book.change(self, edit company: Company, change: fn(edit List<AnyRule>)) {
  var listed = @rules(company)
  change(edit listed)
  match self {
    :inbox(address) => company.known_mailbox(address).rules =
      listed.map(it => if it is :inbox(rule) { rule } else { panic("a mailbox has inbox rules") })
    :filter => company.filter = listed.map(it => if it is :filter(rule) {
      rule
    } else {
      panic("the filter has filter rules")
    })
  }
}
