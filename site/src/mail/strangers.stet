// Who's a stranger, which is what "Anyone else outside" means on a call.
import ./company { Company, Entry }
import ./filter { FilterRule }
import ./message { Address, Test }

// They're outside, and no list or rule names them or their domain, not even a rule that's off.
pub spec fn is_stranger(company: Company, sender: Address) -> Bool {
  not company.is_inside(sender)
    and not filter_names(company.filter, sender)
    and every _, entry in company.entries { not entry_names(entry, sender) }
}

spec fn filter_names(filter: [FilterRule], sender: Address) -> Bool {
  any rule in filter {
    any condition in rule.conditions { condition.test.admits(sender) }
  }
}

spec fn entry_names(entry: Entry, sender: Address) -> Bool {
  opaque

  entry is :mailbox(mailbox)
    and ((any party, _ in mailbox.lists { party.test().admits(sender) })
      or any rule in mailbox.rules {
        any condition in rule.conditions { condition.test.admits(sender) }
      })
}

// The tests that pick out everyone who isn't a stranger.
pub fn sender_tests(company: Company) -> List<Test> {
  claim every sender: Address {
    is_stranger(company, sender) == every test in result { not test.admits(sender) }
  }

  (filter_tests(company) + mailbox_tests(company)).filter(test => test.detail() == :sender)
    + [:from_domain(company.domain)]
}

fn filter_tests(company: Company) -> List<Test> {
  claim every sender: Address {
    filter_names(company.filter, sender) == any test in result { test.admits(sender) }
  }

  company.filter.flat_map(rule => rule.conditions.map(condition => condition.test))
}

fn mailbox_tests(company: Company) -> List<Test> {
  claim every sender: Address {
    (any _, entry in company.entries { entry_names(entry, sender) })
      == any test in result { test.admits(sender) }
  }

  company.entries.values().flat_map(entry => entry_tests(entry))
}

fn entry_tests(entry: Entry) -> List<Test> {
  claim every test: Test {
    result.has(test)
      == (entry is :mailbox(mailbox)
        and ((any party, _ in mailbox.lists { party.test() == test }) or any rule in mailbox.rules {
          any condition in rule.conditions { condition.test == test }
        }))
  }

  claim every sender: Address {
    entry_names(entry, sender) == any test in result { test.admits(sender) }
  }

  :mailbox(mailbox) = entry else return []
  mailbox.lists.keys().map(party => party.test())
    + mailbox.rules.flat_map(rule => rule.conditions.map(condition => condition.test))
}
