import ./subject { Subject }

const invoice = Message {
  sender: "ines@cafe.example",
  address: "ada@here.example",
  subject: Subject("Invoice 12"),
  attachments: :small,
}

fn on_subject(phrase: Str, action: Action, stops: Bool = false) -> Rule {
  Rule { name: phrase, conditions: [Condition { test: :subject_has(phrase) }], action, stops }
}

fn folder_after(rules: [Rule]) -> Text? { final_folder(rules, run(rules, invoice)) }

test "a message that no rule moves stays in the Inbox" {
  expect folder_after([]) == "Inbox"
  expect folder_after([on_subject("receipt", :move("Receipts"))]) == "Inbox"
  expect folder_after([on_subject("invoice", :forward("bo@here.example"))]) == "Inbox"
}

test "a later rule moves the message again" {
  (bills, numbered) = (on_subject("invoice", :move("Bills")), on_subject("12", :move("Numbered")))
  expect folder_after([bills, numbered]) == "Numbered"
  expect folder_after([numbered, bills]) == "Bills"
}

test "a stop rule hides the later ones, but only if it matches" {
  rules = [
    on_subject("receipt", :move("Receipts"), stops: true),
    on_subject("invoice", :move("Bills"), stops: true),
    on_subject("receipt", :move("Receipts")),
    on_subject("12", :forward("bo@here.example")),
  ]
  expect run(rules, invoice) == [:missed, :ran, :hidden, :hidden]
  expect folder_after(rules) == "Bills"
  expect targets(rules, run(rules, invoice)).is_empty()
}

test "a stop rule that's turned off hides nothing" {
  off = Rule { ..on_subject("invoice", :move("Bills"), stops: true), is_on: false }
  expect run([off, on_subject("12", :move("Numbered"))], invoice) == [:missed, :ran]
}

test "a redirect leaves no copy" {
  rules = [on_subject("invoice", :redirect("bo@here.example"))]
  expect folder_after(rules) is none
  expect targets(rules, run(rules, invoice)) == ["bo@here.example"]
}

test "every condition has to be met, and no exception" {
  var rule = on_subject("invoice", :move("Bills"))
  rule.conditions.push(Condition { test: :has_large_attachments, is_exception: true })
  expect rule.matches(invoice)
  expect not rule.matches(Message { ..invoice, attachments: :large })
  expect not rule.matches(Message { ..invoice, subject: Subject("Hello") })
}
