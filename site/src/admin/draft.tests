import ../demo/harbor_finch { original }

test "opening a rule and saving it changes nothing" {
  for address in original.mailboxes() {
    listed = original.known_mailbox(address).rules
    for rule in listed {
      expect RuleDraft.of(:inbox(rule)).finish(original, folders_of(listed)) == :inbox(rule)
    }
  }

  for rule in Book.filter.rules(original) { expect RuleDraft.of(rule).finish(original, []) == rule }
}

test "what's typed is trimmed, and its case doesn't matter" {
  draft = RuleDraft {
    name: " Bills ",
    clauses: [Clause { sense: :unless, text: " PAID " }],
    folder: "inbox ",
  }

  expect draft.finish(original, folders_of([])) == :inbox(Rule {
    name: "Bills",
    conditions: [Condition { test: :subject_has("paid"), is_exception: true }],
    action: :move("Inbox"),
  })
}

test "the first gap is the one that's reported" {
  expect RuleDraft {}.finish(original, []) fails :name
  expect RuleDraft { name: "A" }.finish(original, []) fails :clause
  expect RuleDraft { name: "A", clauses: [] }.finish(original, []) fails :folder
  expect RuleDraft { name: "A", clauses: [], action: :redirect, folder: "B" }.finish(
    original,
    [],
  ) fails :address
}

fn from_typed(text: Str) -> Test fails Gap {
  draft = RuleDraft { name: "A", clauses: [Clause { kind: :from, text }], folder: "B" }
  :inbox(rule) = draft.finish(original, []) else panic("it's an inbox rule")
  rule.conditions[0].test
}

test "a rule's sender is any address, or a listed person's whole name" {
  expect from_typed(" Loans@TidewaterBank.example ") == :from("loans@tidewaterbank.example")
  expect from_typed("tidewater bank") == :from("alerts@tidewaterbank.example")
  expect from_typed(" ") fails :clause
  for typed in [
    "loans",
    "Tidewater",
    "a@b@c.example",
    "two words@c.example",
    "Anyone else outside",
  ] {
    expect from_typed(typed) fails :sender
  }
}
