import ../mail/office { group, mailbox, office, rule }

fn interview() -> Interview {
  company = office([
    ("all@in", group(["ada@in", "bo@in"])),
    (
      "ada@in",
      mailbox([
        rule([:from("xi@out")], :move("Xi"), stops: true),
        rule([:has_attachments], :move("Files")),
        rule([:has_large_attachments], :forward("cy@in")),
      ]),
    ),
    ("bo@in", mailbox([rule([:subject_has("lunch")], :move("Lunch"))])),
    ("cy@in", mailbox()),
  ])
  Interview { company, caller: "ada@in" }
}

fn places(interview: Interview) -> List<Text> {
  found = survey(interview) else panic("too many")
  found.places.map(place => "{place.mailbox else "-"} {place.folder}")
}

test "each answer narrows the folders, and not knowing doesn't" {
  var call = interview()
  all: List<Text> = ["ada@in Xi", "ada@in Files", "cy@in Inbox", "ada@in Inbox"]
  expect places(call) == all
  call.answer(:unknown(:sender))
  expect places(call) == all
  call.answer(:attachments(:small))
  expect places(call) == ["ada@in Xi", "ada@in Files"]
  call.answer(:sender("yan@out"))
  expect places(call) == ["ada@in Files"] and call.asked == [:attachments, :sender]
  call.forget(:attachments)
  expect places(call) == all[1..]
}

test "an empty folder rules out the folders that would go with it" {
  var call = interview()
  call.look(Place { mailbox: "ada@in", folder: "Files" }, false)
  expect places(call) == ["ada@in Xi", "ada@in Inbox"]
}

test "finding a copy leaves only the folders that go with it" {
  var call = interview()
  call.look(Place { mailbox: "cy@in", folder: "Inbox" }, true)
  expect places(call) == ["ada@in Files", "cy@in Inbox"]
}

test "a colleague's copy is followed only if the caller can't have had one" {
  var call = interview()
  call.answer(:address("bo@in"))
  expect places(call) == ["bo@in Lunch", "bo@in Inbox"]
}
