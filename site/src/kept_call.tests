import ./demo/harbor_finch { at, original }
import ./mail/delivery { Place }
import ./mail/message { Detail }
import ./mail/rules { Rule }

type Step = answer(Answer) | forget(Detail) | look(folder: Text, is_there: Bool) | add_rule(Rule)

test "a call reads back as it was, whatever was noted or taken back" (
  steps: List<Step>,
  chosen: Cause?,
) {
  var interview = Interview { company: original, caller: at("sam") }
  for step in steps {
    match step {
      // The page offers only the company's addresses.
      :answer(:address(text)) =>
        interview.answer(:address(original.entries.keys()[text.size % original.entries.size]))
      :answer(answer) => interview.answer(answer)
      :forget(detail) => interview.forget(detail)
      :look(folder, is_there) => interview.look(Place { mailbox: at("owen"), folder }, is_there)
      :add_rule(rule) => interview.company.known_mailbox(at("owen")).rules.push(rule)
    }
  }

  call = Call { interview, chosen }
  expect Call.from_text(at("sam"), call.to_text()) == call
}
