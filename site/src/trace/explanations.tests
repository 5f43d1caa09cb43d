import ../mail/office { mailbox, rule }
import ./ada { adas, call_from_ada, explanations_of }

test "an ending that depends on an unknown detail isn't called certain" {
  var call = call_from_ada([
    ("ada@in", mailbox([rule([:has_attachments], :forward("ada@home")), rule([], :move("Old"))])),
  ])
  call.answer(:unknown(:attachments))
  call.look(adas("Old"), true)
  expect explanations_of(call)[0].endings(call.company) == [
    Outcome<Ending> { what: :landed(adas("Old")), is_certain: true },
    Outcome<Ending> { what: :left_company("ada@home"), is_certain: false },
  ]
}
