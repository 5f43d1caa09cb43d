import ./graph { reach }
import ./sketch { graph_of }

fn loops_from_a(links: Str) -> List<Text> {
  graph = graph_of(links)
  loops(graph, reach(graph, ["a"])).map(found => found.join(""))
}

test "two routes to one address aren't a loop" { expect loops_from_a("ab ac bd cd").is_empty() }

test "a loop leaves out the way in and the way out" {
  expect loops_from_a("ab bc cd db de") == ["bcd"]
}

test "an address can forward to itself" { expect loops_from_a("aa") == ["a"] }

test "loops that touch are one, and others are separate" {
  expect loops_from_a("ab ba bc cb") == ["abc"]
  expect loops_from_a("ab ba bc cd dc") == ["ab", "cd"]
}

test "a loop that the mail never enters isn't reported" {
  expect loops_from_a("ab cd dc da").is_empty()
}

test "a loop that touches two others joins them, in the place of the first" {
  parts: List<List<Address>> = [["a", "b"], ["x"], ["c", "d"], ["e", "d", "b"], ["y", "x"]]
  expect joined(parts).map(found => found.join("")) == ["abcde", "xy"]
}
