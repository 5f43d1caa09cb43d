// What's known, or supposed, about a message that nobody has seen.
import unicode
import ../mail/message { Address, Attachments, Detail, Message, Test }
import ../mail/subject { Phrase, Subject, Wording }
import ./senders { Senders }

// The message is from one of these senders, has one of these kinds of attachments, and so on.
pub type Facts {
  pub readonly address: Address,
  pub readonly senders: Senders,
  pub readonly attachments: List<Attachments>,
  // Either the whole subject, or just phrases that it has. Then it has none of `lacks`.
  pub readonly subject: Subject,
  pub readonly is_subject_whole: Bool,
  pub readonly lacks: List<Phrase> = [],
  // These facts came of a fork on the subject, and not just of what the caller said.
  pub readonly has_guessed_subject: Bool = false,
}
  claim not (@is_subject_whole and @has_guessed_subject)
  claim @attachments.size > 0
  claim every phrase in @lacks { not @subject.has(phrase) }

// Gives none if no message could fit.
pub fn Facts.of(
  address: Address,
  senders: Senders,
  attachments: [Attachments],
  subject: Wording?,
) -> Facts? {
  claim every message: Message {
    (result is some(facts) and facts.fits(message))
      == (message.address == address
        and senders.has(message.sender)
        and attachments.has(message.attachments)
        and could_be_worded(subject, message.subject))
  }

  claim if result is some(facts) { facts.is_subject_whole == (subject is some(:whole(_))) }
  claim every tests: List<Test> {
    if result is some(facts) {
      facts.most_cases(tests)
        <= senders.most_cases(tests) * attachments.size * two_to_the(phrases_left(subject, tests))
    }
  }

  if attachments.is_empty() { return none }
  Facts {
    address,
    senders,
    attachments,
    is_subject_whole: subject is some(:whole(_)),
    subject: subject?.least() else Subject {},
  }
}

pub spec fn could_be_worded(wording: Wording?, subject: Subject) -> Bool {
  if wording is some(known) { known.fits(subject) }
}

// How many of the tests look for a phrase that the wording doesn't settle.
pub spec fn phrases_left(wording: Wording?, tests: [Test]) -> Int {
  tests.count(
    test => test is :subject_has(phrase) and match wording {
      some(:whole(_)) => false
      some(:words(words)) => not unicode.folded(words).contains(phrase)
      none => true
    }
  )
}

pub fn Facts.fits(self, message: Message) -> Bool {
  message.address == @address
    and @senders.has(message.sender)
    and @attachments.has(message.attachments)
    and (not @is_subject_whole or message.subject == @subject)
    and (@is_subject_whole or @subject.pieces.all(phrase => message.subject.has(phrase)))
    and @lacks.all(phrase => not message.subject.has(phrase))
}

// One message that fits, which can stand in for the others wherever the facts settle a test.
pub fn Facts.example(self) -> Message {
  claim @fits(result)

  Message {
    sender: @senders.example,
    address: @address,
    subject: @subject,
    attachments: @attachments[0],
  }
}

// The two paths that an unknown detail keeps open.
pub data Fork { passing: Facts, failing: Facts }

// The fork shares out the messages that fit, and neither loses nor adds any.
pub spec fn divides(facts: Facts, fork: Fork) -> Bool {
  fork.passing.is_subject_whole == facts.is_subject_whole
    and fork.failing.is_subject_whole == facts.is_subject_whole
    and every message: Message {
      facts.fits(message) == (fork.passing.fits(message) or fork.failing.fits(message))
    }
}

// Each path has only the messages that go its way.
pub spec fn sorts_by(test: Test, fork: Fork) -> Bool {
  every message: Message { not fork.passing.fits(message) or message.passes(test) }
    and every message: Message { not fork.failing.fits(message) or not message.passes(test) }
}

// The most cases that forks can make of these facts, if the rules make only these tests.
pub spec fn Facts.most_cases(self, tests: [Test]) -> Int {
  opaque

  claim result >= 1

  @senders.most_cases(tests) * @attachments.size * two_to_the(tests.count(test => @is_open(test)))
}

pub spec fn how_many(tests: [Test], detail: Detail) -> Int {
  tests.count(test => test.detail() == detail)
}

// It looks for a phrase that the subject may or may not have.
pub spec fn Facts.is_open(self, test: Test) -> Bool {
  test is :subject_has(phrase)
    and not @is_subject_whole
    and not @subject.has(phrase)
    and every lacked in @lacks { not phrase.contains(lacked) }
}

pub spec fn two_to_the(power: Int) -> Int {
  claim result >= 1

  if power <= 0 { 1 } else { 2 * two_to_the(power - 1) }
}

pub proof fn powers_grow(low: Int, high: Int) {
  require 0 <= low <= high
  claim two_to_the(low) <= two_to_the(high)
  claim if low < high { 2 * two_to_the(low) <= two_to_the(high) }
  decreases high

  if low < high { powers_grow(low, high - 1) }
}

// The two paths have no more cases between them than the facts had.
pub spec fn adds_no_cases(facts: Facts, fork: Fork, tests: [Test]) -> Bool {
  fork.passing.most_cases(tests) + fork.failing.most_cases(tests) <= facts.most_cases(tests)
}

// Gives none if all the messages that fit would pass the test, or all would fail it.
pub fn Facts.fork(self, test: Test) -> Fork? {
  claim if result is some(fork) { divides(self, fork) and sorts_by(test, fork) }
  claim every message: Message {
    if result is none and @fits(message) { message.passes(test) == @example().passes(test) }
  }

  claim every tests: List<Test> {
    if result is some(fork) and tests.has(test) { adds_no_cases(self, fork, tests) }
  }

  match test {
    :from(_) | :from_domain(_) => @fork_on_sender(test)
    :has_attachments | :has_large_attachments => @fork_on_attachments(test)
    :subject_has(phrase) => @fork_on_subject(phrase)
    :sent_to(_) => none
  }
}

fn Facts.fork_on_sender(self, test: Test) -> Fork? {
  claim every tests: List<Test> {
    if result is some(fork) and tests.has(test) { adds_no_cases(self, fork, tests) }
  }

  (passing, failing) = try @senders.split(test)
  Fork { passing: Facts { ..self, senders: passing }, failing: Facts { ..self, senders: failing } }
}

fn Facts.fork_on_attachments(self, test: Test) -> Fork? {
  claim every tests: List<Test> {
    if result is some(fork) { adds_no_cases(self, fork, tests) }
  }

  example = @example()
  passing = @attachments.filter(attachments => Message { ..example, attachments }.passes(test))
  failing = @attachments.filter(attachments => not Message { ..example, attachments }.passes(test))
  if passing.is_empty() or failing.is_empty() { return none }
  fork = Fork {
    passing: Facts { ..self, attachments: passing },
    failing: Facts { ..self, attachments: failing },
  }

  prove fork.passing.attachments.size + fork.failing.attachments.size == @attachments.size

  fork
}

// One phrase may be part of another. A subject that has "wholesale" has "sale" too, and one that
// lacks "sale" lacks "wholesale".
fn Facts.fork_on_subject(self, phrase: Phrase) -> Fork? {
  claim if result is some(fork) { divides(self, fork) and sorts_by(:subject_has(phrase), fork) }
  claim every message: Message {
    if result is none and @fits(message) { message.subject.has(phrase) == @subject.has(phrase) }
  }

  claim every tests: List<Test> {
    if result is some(fork) and tests.has(:subject_has(phrase)) { adds_no_cases(self, fork, tests) }
  }

  if @is_subject_whole or @subject.has(phrase) { return none }
  if @lacks.any(lacked => phrase.contains(lacked)) { return none }
  fork = Fork {
    passing: Facts {
      ..self,
      subject: Subject { pieces: @subject.pieces + [phrase] },
      has_guessed_subject: true,
    },
    failing: Facts { ..self, lacks: @lacks + [phrase], has_guessed_subject: true },
  }

  prove every tests: List<Test> {
    if tests.has(:subject_has(phrase)) { adds_no_cases(self, fork, tests) }
  } by {
    settling_halves_the_cases(self, fork.passing, :subject_has(phrase), tests)
    settling_halves_the_cases(self, fork.failing, :subject_has(phrase), tests)
  }

  fork
}

proof fn settling_halves_the_cases(was: Facts, now: Facts, settled: Test, tests: [Test]) {
  require now.senders == was.senders and now.attachments.size == was.attachments.size
  require every test in tests {
    if now.is_open(test) { was.is_open(test) }
  }

  require tests.has(settled) and was.is_open(settled) and not now.is_open(settled)
  claim 2 * now.most_cases(tests) <= was.most_cases(tests)

  powers_grow(tests.count(test => now.is_open(test)), tests.count(test => was.is_open(test)))
}
