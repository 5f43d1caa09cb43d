// The company filter, whose rules quarantine mail from outside or mark it as junk.
import json { Json }
import ./company { Company }
import ./message { Message, domain_of }
import ./rules { Condition }

pub type FilterAction = quarantine | mark

pub data FilterRule {
  name: Text,
  conditions: List<Condition>,
  action: FilterAction,
  is_on: Bool = true,
}

pub fn FilterRule.matches(self, message: Message) -> Bool {
  @is_on and @conditions.all(condition => condition.is_met(message))
}

// The rule at this position matches, and none above it does.
spec fn is_first_match(filter: [FilterRule], position: Int, message: Message) -> Bool {
  0 <= position < filter.size
    and filter[position].matches(message)
    and every above in 0..position { not filter[above].matches(message) }
}

// The message is from outside, and the filter rule at this position is the first that matches it.
pub spec fn catches(company: Company, position: Int, message: Message) -> Bool {
  domain_of(message.sender) != company.domain and is_first_match(company.filter, position, message)
}

pub spec fn is_quarantined(company: Company, message: Message) -> Bool {
  any at, rule in company.filter { catches(company, at, message) and rule.action == :quarantine }
}

// The position of the filter rule that decides what becomes of the message, if one does.
pub fn catcher_of(company: Company, message: Message) -> Size? {
  claim if result is some(at) { catches(company, at, message) }
  claim every at in 0..company.filter.size {
    if catches(company, at, message) { result is some(found) and found == at }
  }

  if company.is_inside(message.sender) { return none }
  company.filter.find_where(rule => rule.matches(message))
}

pub fn quarantines(company: Company, message: Message) -> Bool {
  claim result == is_quarantined(company, message)

  catcher_of(company, message) is some(at) and company.filter[at].action == :quarantine
}

// The position of the filter rule that marks the message as junk, if one does.
pub fn mark_on(company: Company, message: Message) -> Size? {
  at = try catcher_of(company, message)
  if company.filter[at].action == :mark { at } else { none }
}

pub FilterAction is Json
pub FilterRule is Json
