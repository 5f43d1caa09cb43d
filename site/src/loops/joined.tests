import ../mail/office { away }
import ../trace/ada { call_from_ada, explanations_of }

test "a loop that touches two others joins them, in the place of the first" {
  parts: List<List<Address>> = [["a", "b"], ["x"], ["c", "d"], ["e", "d", "b"], ["y", "x"]]
  expect joined(parts).map(found => found.join("")) == ["abcde", "xy"]
}

test "a loop that can be entered at either end is reported once" {
  var call = call_from_ada([("ada@in", away("bo@in")), ("bo@in", away("ada@in"))])
  [explanation] = explanations_of(call) else panic("there's one cause")
  expect explanation.loops() == [Loop { members: ["ada@in", "bo@in"], is_certain: true }]
  expect explanation.endings(call.company).is_empty()
}
