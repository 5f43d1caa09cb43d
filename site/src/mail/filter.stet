// The company filter, whose rules quarantine mail from outside or mark it as junk.
import json { Json }
import ./message { Message }
import ./rules { Condition }

pub type FilterAction = quarantine | mark

pub data FilterRule {
  name: Text,
  conditions: List<Condition>,
  action: FilterAction,
  is_on: Bool = true,
}

pub fn FilterRule.matches(self, message: Message) -> Bool {
  @is_on and @conditions.all(condition => condition.is_met(message))
}

// The rule at this position matches, and none above it does.
pub spec fn is_first_match(filter: [FilterRule], position: Int, message: Message) -> Bool {
  0 <= position < filter.size
    and filter[position].matches(message)
    and every above in 0..position { not filter[above].matches(message) }
}

pub FilterAction is Json
pub FilterRule is Json
