fn unknown() -> Facts {
  Facts.of("ada@in", Senders.anyone(), Attachments.all, none) else panic("no facts")
}

fn forked(facts: Facts, test: Test) -> Fork { facts.fork(test) else panic("it's settled") }

test "a fork on a domain shares out the senders" {
  fork = forked(unknown(), :from_domain("out"))
  people: List<Address> = ["xi@out", "yan@out", "bo@in"]
  expect people.filter(it => fork.passing.senders.has(it)) == ["xi@out", "yan@out"]
  expect people.filter(it => fork.failing.senders.has(it)) == ["bo@in"]
  expect fork.failing.fork(:from("xi@out")) is none
}

test "once a message has large attachments, it has attachments" {
  fork = forked(unknown(), :has_large_attachments)
  expect fork.passing.fork(:has_attachments) is none
  expect forked(fork.failing, :has_attachments).passing.attachments == [:small]
}

test "a phrase settles the phrases that are part of it, and that it's part of" {
  expect forked(unknown(), :subject_has("wholesale")).passing.fork(:subject_has("sale")) is none
  sale = forked(unknown(), :subject_has("sale"))
  expect sale.failing.fork(:subject_has("wholesale")) is none
  expect sale.passing.fork(:subject_has("wholesale")) is not none
}

test "a known subject settles every phrase" {
  facts = Facts.of("ada@in", Senders.only("xi@out"), [:small], :whole(Subject("Hello")))
    else panic("no facts")
  expect facts.fork(:subject_has("hell")) is none and facts.fork(:subject_has("sale")) is none
}

test "a few words settle just the phrases that are in them" {
  facts = Facts.of("ada@in", Senders.only("xi@out"), [:small], :words("WHOLESALE order"))
    else panic("no facts")
  for phrase in ["sale", "wholesale order", "e o"] {
    expect facts.fork(:subject_has(phrase)) is none and facts.example().subject.has(phrase)
  }

  for phrase in ["bill", "orders", "order wholesale"] {
    expect facts.fork(:subject_has(phrase)) is not none
  }
}

test "words fit any subject that they're a piece of" (before: Text, words: Text, after: Text) {
  facts = Facts.of("ada@in", Senders.anyone(), [:small], :words(words)) else panic("no facts")
  expect facts.fits(Message { ..facts.example(), subject: Subject(before + words + after) })
}
