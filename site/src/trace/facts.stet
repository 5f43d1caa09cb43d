// What's known, or supposed, about a message that nobody has seen.
import ../mail/message { Address, Attachments, Message, Test }
import ../mail/subject { Phrase, Subject }

// The message is from one of these senders, has one of these kinds of attachments, and so on.
pub type Facts {
  pub readonly address: Address,
  pub readonly senders: List<Address>,
  pub readonly attachments: List<Attachments>,
  // Either the whole subject, or just phrases that it has. Then it has none of `lacks`.
  pub readonly subject: Subject,
  pub readonly is_subject_whole: Bool,
  pub readonly lacks: List<Phrase> = [],
}
  claim @senders.size > 0 and @attachments.size > 0
  claim every phrase in @lacks { not @subject.has(phrase) }

// Gives none if no message could fit.
pub fn Facts.of(
  address: Address,
  senders: [Address],
  attachments: [Attachments],
  subject: Subject?,
) -> Facts? {
  claim every message: Message {
    (result is some(facts) and facts.fits(message))
      == (message.address == address
        and senders.has(message.sender)
        and attachments.has(message.attachments)
        and (subject is none or subject == message.subject))
  }

  claim every phrases: List<Phrase> {
    if result is some(facts) {
      facts.most_cases(phrases)
        <= senders.size * attachments.size
          * if subject is none { two_to_the(phrases.size) } else { 1 }
    }
  }

  if senders.is_empty() or attachments.is_empty() { return none }
  Facts {
    address,
    senders,
    attachments,
    is_subject_whole: subject is not none,
    subject: subject else Subject {},
  }
}

pub fn Facts.fits(self, message: Message) -> Bool {
  message.address == @address
    and @senders.has(message.sender)
    and @attachments.has(message.attachments)
    and (not @is_subject_whole or message.subject == @subject)
    and (@is_subject_whole or @subject.pieces.all(phrase => message.subject.has(phrase)))
    and @lacks.all(phrase => not message.subject.has(phrase))
}

// One message that fits, which can stand in for the others wherever the facts settle a test.
pub fn Facts.example(self) -> Message {
  claim @fits(result)

  Message {
    sender: @senders[0],
    address: @address,
    subject: @subject,
    attachments: @attachments[0],
  }
}

// The two paths that an unknown detail keeps open.
pub data Fork { passing: Facts, failing: Facts }

// The fork shares out the messages that fit, and neither loses nor adds any.
pub spec fn divides(facts: Facts, fork: Fork) -> Bool {
  every message: Message {
    facts.fits(message) == (fork.passing.fits(message) or fork.failing.fits(message))
  }
}

// Each path has only the messages that go its way.
pub spec fn sorts_by(test: Test, fork: Fork) -> Bool {
  every message: Message { not fork.passing.fits(message) or message.passes(test) }
    and every message: Message { not fork.failing.fits(message) or not message.passes(test) }
}

// The most cases that forks can make of these facts, if the subject is searched only for these
// phrases.
pub spec fn Facts.most_cases(self, phrases: [Phrase]) -> Int {
  opaque

  claim result >= 1

  @senders.size * @attachments.size * two_to_the(phrases.count(phrase => @is_open(phrase)))
}

pub spec fn Facts.is_open(self, phrase: Phrase) -> Bool {
  not @is_subject_whole
    and not @subject.has(phrase)
    and every lacked in @lacks { not phrase.contains(lacked) }
}

pub spec fn two_to_the(power: Int) -> Int {
  claim result >= 1

  if power <= 0 { 1 } else { 2 * two_to_the(power - 1) }
}

pub proof fn powers_grow(low: Int, high: Int) {
  require 0 <= low <= high
  claim two_to_the(low) <= two_to_the(high)
  claim if low < high { 2 * two_to_the(low) <= two_to_the(high) }
  decreases high

  if low < high { powers_grow(low, high - 1) }
}

// The two paths have no more cases between them than the facts had.
pub spec fn adds_no_cases(facts: Facts, fork: Fork, phrases: [Phrase]) -> Bool {
  fork.passing.most_cases(phrases) + fork.failing.most_cases(phrases) <= facts.most_cases(phrases)
}

// Gives none if all the messages that fit would pass the test, or all would fail it.
pub fn Facts.fork(self, test: Test) -> Fork? {
  claim if result is some(fork) { divides(self, fork) and sorts_by(test, fork) }
  claim every message: Message {
    if result is none and @fits(message) { message.passes(test) == @example().passes(test) }
  }

  claim every phrases: List<Phrase> {
    if result is some(fork) and test.needs_only(phrases) { adds_no_cases(self, fork, phrases) }
  }

  match test {
    :from(_) | :from_domain(_) => @fork_on_sender(test)
    :has_attachments | :has_large_attachments => @fork_on_attachments(test)
    :subject_has(phrase) => @fork_on_subject(phrase)
    :sent_to(_) => none
  }
}

fn Facts.fork_on_sender(self, test: Test) -> Fork? {
  claim every phrases: List<Phrase> {
    if result is some(fork) { adds_no_cases(self, fork, phrases) }
  }

  example = @example()
  passing = @senders.filter(sender => Message { ..example, sender }.passes(test))
  failing = @senders.filter(sender => not Message { ..example, sender }.passes(test))
  if passing.is_empty() or failing.is_empty() { return none }
  fork = Fork {
    passing: Facts { ..self, senders: passing },
    failing: Facts { ..self, senders: failing },
  }

  prove fork.passing.senders.size + fork.failing.senders.size == @senders.size

  fork
}

fn Facts.fork_on_attachments(self, test: Test) -> Fork? {
  claim every phrases: List<Phrase> {
    if result is some(fork) { adds_no_cases(self, fork, phrases) }
  }

  example = @example()
  passing = @attachments.filter(attachments => Message { ..example, attachments }.passes(test))
  failing = @attachments.filter(attachments => not Message { ..example, attachments }.passes(test))
  if passing.is_empty() or failing.is_empty() { return none }
  Fork {
    passing: Facts { ..self, attachments: passing },
    failing: Facts { ..self, attachments: failing },
  }
}

// One phrase may be part of another. A subject that has "wholesale" has "sale" too, and one that
// lacks "sale" lacks "wholesale".
fn Facts.fork_on_subject(self, phrase: Phrase) -> Fork? {
  claim if result is some(fork) { divides(self, fork) and sorts_by(:subject_has(phrase), fork) }
  claim every message: Message {
    if result is none and @fits(message) { message.subject.has(phrase) == @subject.has(phrase) }
  }

  claim every phrases: List<Phrase> {
    if result is some(fork) and phrases.has(phrase) { adds_no_cases(self, fork, phrases) }
  }

  if @is_subject_whole or @subject.has(phrase) { return none }
  if @lacks.any(lacked => phrase.contains(lacked)) { return none }
  fork = Fork {
    passing: Facts { ..self, subject: Subject { pieces: @subject.pieces + [phrase] } },
    failing: Facts { ..self, lacks: @lacks + [phrase] },
  }

  prove every phrases: List<Phrase> {
    if phrases.has(phrase) { adds_no_cases(self, fork, phrases) }
  } by {
    settling_halves_the_cases(self, fork.passing, phrase, phrases)
    settling_halves_the_cases(self, fork.failing, phrase, phrases)
  }

  fork
}

proof fn settling_halves_the_cases(was: Facts, now: Facts, settled: Phrase, phrases: [Phrase]) {
  require now.senders.size == was.senders.size and now.attachments.size == was.attachments.size
  require every phrase in phrases {
    if now.is_open(phrase) { was.is_open(phrase) }
  }

  require phrases.has(settled) and was.is_open(settled) and not now.is_open(settled)
  claim 2 * now.most_cases(phrases) <= was.most_cases(phrases)

  powers_grow(
    phrases.count(phrase => now.is_open(phrase)),
    phrases.count(phrase => was.is_open(phrase)),
  )
}
