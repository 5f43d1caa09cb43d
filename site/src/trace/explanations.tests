import ../mail/office { away, mailbox, rule }
import ./ada { adas, call_from_ada, explanations_of }

test "a loop that can be entered at either end is reported once" {
  var call = call_from_ada([("ada@in", away("bo@in")), ("bo@in", away("ada@in"))])
  [explanation] = explanations_of(call) else panic("there's one cause")
  expect explanation.loops() == [Loop { members: ["ada@in", "bo@in"], is_certain: true }]
  expect explanation.endings(call.company).is_empty()
}

test "an ending that depends on an unknown detail isn't called certain" {
  var call = call_from_ada([
    ("ada@in", mailbox([rule([:has_attachments], :forward("ada@home")), rule([], :move("Old"))])),
  ])
  call.answer(:unknown(:attachments))
  call.look(adas("Old"), true)
  expect explanations_of(call)[0].endings(call.company) == [
    Outcome<Ending> { what: :landed(adas("Old")), is_certain: true },
    Outcome<Ending> { what: :left_company("ada@home"), is_certain: false },
  ]
}
