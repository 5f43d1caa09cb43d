import ../mail/office { office, rule }
import ../mail/rules { Condition }

test "a rule reads as one sentence" {
  var picky = rule([:from_domain("out"), :has_attachments], :forward("bo@in"), stops: true)
  picky.conditions.push(Condition { test: :subject_has("draft"), is_exception: true })
  picky.conditions.push(Condition { test: :sent_to("all@in"), is_exception: true })
  expect rule_text(office([]), picky)
    == "If it’s from anyone at out and it has attachments, unless the subject contains “draft” or it was sent to all@, forward a copy to bo@, and stop."
  expect rule_text(office([]), rule([], :redirect("bo@home")))
    == "For any message, redirect it to bo@home."
}
