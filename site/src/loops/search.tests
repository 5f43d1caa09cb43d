import ../mail/delivery { deliver, endings }
import ../mail/graph { reach }
import ../mail/office { away, group, mail, mailbox, office, rule }
import ../mail/sketch { graph_of }

fn loops_from_a(links: Str) -> List<Text> {
  graph = graph_of(links)
  loops(graph, reach(graph, ["a"])).map(found => found.join(""))
}

test "two routes to one address aren't a loop" { expect loops_from_a("ab ac bd cd").is_empty() }

test "a loop leaves out the way in and the way out" {
  expect loops_from_a("ab bc cd db de") == ["bcd"]
}

test "an address can forward to itself" { expect loops_from_a("aa") == ["a"] }

test "loops that touch are one, and others are separate" {
  expect loops_from_a("ab ba bc cb") == ["abc"]
  expect loops_from_a("ab ba bc cd dc") == ["ab", "cd"]
}

test "a loop that the mail never enters isn't reported" {
  expect loops_from_a("ab cd dc da").is_empty()
}

test "a loop through a forward, a group and a rule names all three" {
  company = office([
    ("front@in", group(["ada@in"])),
    ("ada@in", away("cover@in")),
    ("cover@in", group(["bo@in"])),
    ("bo@in", mailbox([rule([:has_attachments], :redirect("ada@in"))])),
  ])
  visits = deliver(company, mail("front@in", attachments: :small))
  expect loops_in(visits) == [["ada@in", "cover@in", "bo@in"]]
  expect endings(company, visits).is_empty()
  expect loops_in(deliver(company, mail("front@in"))).is_empty()
}
