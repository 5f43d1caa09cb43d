import ../demo/harbor_finch { at, original }
import ../mail/office { rule_id }
import ../trace/causes { Cause }

test "a summary names another explanation that has no setting, by its headline alone" {
  call = Interview { company: original, caller: at("priya"), address: at("priya") }
  explanations =
    [Cause.filed(rule_id(at("priya"), 1)), :in_inbox].map(cause => Explanation { cause, cases: [] })
  text = summary(call, explanations, explanations[0])
  expect text.starts_with("This is one of 2 possible explanations.\nA rule moved it to Promotions.")
  expect text.ends_with("\nOr else: It’s in Priya’s Inbox.")
}
