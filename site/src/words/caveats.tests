import ../demo/harbor_finch { at, original }
import ../mail/delivery { Place }
import ./summary { summary }

test "an explanation by elimination says so, until the address is known or the message is seen" {
  call = Interview { company: original, caller: at("dana") }
  explanation = Explanation { cause: :refused(at("jobs")), cases: [] }
  [warning] = caveats(call, explanation) else panic("there isn't one caveat")
  expect summary(call, [explanation], explanation).ends_with(warning)

  var addressed = copy call, seen = copy call
  addressed.answer(:address(at("jobs")))
  seen.look(Place { mailbox: at("dana"), folder: "Inbox" }, true)
  expect caveats(addressed, explanation).is_empty() and caveats(seen, explanation).is_empty()
}

test "finding it in Quarantine doesn't settle the address" {
  var call = Interview { company: original, caller: at("sam") }
  call.look(quarantine, true)
  expect caveats(call, Explanation { cause: :quarantined(0), cases: [] }) == [
    "It was found only in Quarantine, so this assumes that it was sent to an address that leads to Sam.",
  ]
}
