import ../mail/message { Attachments }
import ../mail/office { mailbox, office, rule }
import ../mail/rules { Rule }
import ../mail/subject { Wording }
import ./senders { Senders }

fn explore_rules(
  rules: List<Rule>,
  limit: Size = max_cases,
  subject: Wording? = none,
) -> List<Case>? {
  company = office([("ada@in", mailbox(rules))])
  facts = Facts.of("ada@in", Senders.anyone(), Attachments.all, subject) else panic("no facts")
  explore(company, ["ada@in"], [facts], limit)
}

// The folder of each case, for a message of which only the address is known.
fn folders(rules: List<Rule>) -> List<Text> {
  cases = explore_rules(rules) else panic("too many")
  cases.map(case => case.visits[0].folder else "")
}

test "an unknown detail keeps both paths open" {
  expect folders([]) == ["Inbox"]
  expect folders([rule([:has_attachments], :move("Files"))]) == ["Files", "Inbox"]
}

test "two rules on the same unknown detail go the same way" {
  first = rule([:from("xi@out")], :move("First"), stops: true)
  expect folders([first, rule([:from("xi@out")], :move("Never"))]) == ["First", "Inbox"]
}

test "a rule below a stop that always matches makes no fork" {
  rules = [rule([], :move("All"), stops: true), rule([:has_attachments], :move("Files"))]
  expect folders(rules) == ["All"]
}

test "a rule that's sure to miss makes no fork" {
  expect folders([rule([:has_attachments, :sent_to("bo@in")], :move("Files"))]) == ["Inbox"]
}

test "too many cases are refused, and not cut short" {
  rules = ["a", "b", "c"].map(phrase => rule([:subject_has(phrase)], :move(phrase)))
  expect explore_rules(rules, limit: 8)?.size == 8
  expect explore_rules(rules, limit: 7) is none
}

test "senders alone are never too many, since knowing the subject wouldn't help" {
  rules = ["a@out", "b@out", "c@far"].map(sender => rule([:from(sender)], :move(sender)))
  expect explore_rules(rules, limit: 2)?.size == 4
  expect explore_rules(rules + [rule([:subject_has("sale")], :move("Sales"))], limit: 7) is none
}

test "a few words limit the cases only if they leave a phrase open" {
  rules = ["a@out", "b@out", "c@far"].map(sender => rule([:from(sender)], :move(sender)))
    + [rule([:subject_has("sale")], :move("Sales"))]
  expect explore_rules(rules, limit: 2, subject: :words("Sale"))?.size == 4
  expect explore_rules(rules, limit: 8, subject: :words("Bill"))?.size == 8
  expect explore_rules(rules, limit: 7, subject: :words("Bill")) is none
}
