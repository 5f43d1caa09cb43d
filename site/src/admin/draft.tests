import ../demo/harbor_finch { original }

test "opening a rule and saving it changes nothing" {
  for address in original.mailboxes() {
    listed = original.known_mailbox(address).rules
    for rule in listed { expect RuleDraft.of(rule).finish(folders_of(listed)) == rule }
  }
}

test "what's typed is trimmed, and its case doesn't matter" {
  draft = RuleDraft {
    name: " Bills ",
    clauses: [Clause { sense: :unless, text: " PAID " }],
    folder: "inbox ",
  }

  expect draft.finish(folders_of([])) == Rule {
    name: "Bills",
    conditions: [Condition { test: :subject_has("paid"), is_exception: true }],
    action: :move("Inbox"),
  }
}

test "the first gap is the one that's reported" {
  expect RuleDraft {}.finish([]) fails :name
  expect RuleDraft { name: "A" }.finish([]) fails :clause
  expect RuleDraft { name: "A", clauses: [] }.finish([]) fails :folder
  expect RuleDraft { name: "A", clauses: [], action: :redirect, folder: "B" }.finish(
    []
  ) fails :address
}
