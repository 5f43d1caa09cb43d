// Whom a message may be from. That can be anyone at all, so they're described and not listed.
import ../mail/message { Address, Test }

// Those who pass one test of the sender, if there is one, and fail each of some others.
pub type Senders { pub readonly example: Address, passed: Test?, failed: List<Test> }
  claim are_met_by(@passed, @failed, @example)

fn are_met_by(passed: Test?, failed: [Test], sender: Address) -> Bool {
  (passed?.admits(sender) else true) and failed.all(test => not test.admits(sender))
}

pub fn Senders.has(self, sender: Address) -> Bool { are_met_by(@passed, @failed, sender) }

pub fn Senders.only(sender: Address) -> Senders {
  claim every other: Address { result.has(other) == (other == sender) }
  claim every tests: List<Test> { result.most_cases(tests) == 1 }

  Senders { example: sender, passed: :from(sender), failed: [] }
}

pub fn Senders.anyone(except: [Test] = []) -> Senders { with_stand_in(none, except) }

// Makes up an example, at this domain if there is one. The name grows until no test names it.
fn with_stand_in(domain: Text?, take failed: List<Test>) -> Senders {
  passed = domain.map(it => Test.from_domain(it))
  var name = "someone"
  loop {
    example = "{name}@{domain else name}"
    if are_met_by(passed, failed, example) { return Senders { example, passed, failed } }
    name.add("-else")
  }
}

// Some of them pass the test, and some fail it.
pub fn Senders.is_open(self, test: Test) -> Bool {
  match test {
    :from(sender) => @passed is not some(:from(_)) and @has(sender)
    :from_domain(_) => @passed is none and not @failed.has(test)
    else => false
  }
}

pub fn Senders.could_be_at(self, domain: Str) -> Bool {
  Test.from_domain(domain).admits(@example) or @is_open(:from_domain(domain))
}

pub fn Senders.could_be_outside(self, domain: Str) -> Bool {
  not Test.from_domain(domain).admits(@example) or @is_open(:from_domain(domain))
}

// The most kinds of sender that these tests can tell apart. Each that's open splits off one more.
pub spec fn Senders.most_cases(self, tests: [Test]) -> Int {
  claim result >= 1

  1 + tests.count(test => @is_open(test))
}

// Gives those who pass the test and those who fail it, or none if they'd all do the same.
pub fn Senders.split(self, test: Test) -> (Senders, Senders)? {
  claim every sender: Address {
    if result is some((passing, failing)) {
      passing.has(sender) == (@has(sender) and test.admits(sender))
        and failing.has(sender) == (@has(sender) and not test.admits(sender))
    } else {
      not @has(sender) or test.admits(sender) == test.admits(@example)
    }
  }

  claim every tests: List<Test> {
    if result is some((passing, failing)) and tests.has(test) {
      passing.most_cases(tests) + failing.most_cases(tests) <= @most_cases(tests)
    }
  }

  if not @is_open(test) { return none }
  passing = match test {
    :from(sender) => Senders.only(sender)
    :from_domain(domain) => with_stand_in(domain, @failed)
    else => panic("only a test of the sender is open")
  }

  domain: Text? = if @passed is some(:from_domain(known)) { known } else { none }
  (passing, with_stand_in(domain, @failed + [test]))
}
