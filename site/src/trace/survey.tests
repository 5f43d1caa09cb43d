import ../mail/office { filter_rule, group, lists_of, mailbox, office, rule }

fn interview() -> Interview {
  company = office([
    ("all@in", group(["ada@in", "bo@in"])),
    (
      "ada@in",
      mailbox([
        rule([:from("xi@out")], :move("Xi"), stops: true),
        rule([:has_attachments], :move("Files")),
        rule([:has_large_attachments], :forward("cy@in")),
      ]),
    ),
    ("bo@in", mailbox([rule([:subject_has("lunch")], :move("Lunch"))])),
    ("cy@in", mailbox()),
  ])
  Interview { company, caller: "ada@in" }
}

fn open_places(interview: Interview) -> List<Text> {
  found = survey(interview) else panic("too many")
  found.places.map(place => "{place.mailbox else "-"} {place.folder}")
}

test "each answer narrows the folders, and not knowing doesn't" {
  var call = interview()
  all: List<Text> = ["ada@in Xi", "ada@in Files", "cy@in Inbox", "ada@in Inbox"]
  expect open_places(call) == all
  call.answer(:unknown(:sender))
  expect open_places(call) == all
  call.answer(:attachments(:small))
  expect open_places(call) == ["ada@in Xi", "ada@in Files"]
  call.answer(:sender("yan@out"))
  expect open_places(call) == ["ada@in Files"] and call.asked == [:attachments, :sender]
  call.forget(:attachments)
  expect open_places(call) == all[1..]
}

test "an empty folder rules out the folders that would go with it" {
  var call = interview()
  call.look(Place { mailbox: "ada@in", folder: "Files" }, false)
  expect open_places(call) == ["ada@in Xi", "ada@in Inbox"]
}

test "finding a copy leaves only the folders that go with it" {
  var call = interview()
  call.look(Place { mailbox: "cy@in", folder: "Inbox" }, true)
  expect open_places(call) == ["ada@in Files", "cy@in Inbox"]
}

test "a colleague's copy is followed only if the caller can't have had one" {
  var call = interview()
  call.answer(:address("bo@in"))
  expect open_places(call) == ["bo@in Lunch", "bo@in Inbox"]
}

test "an unknown detail keeps Quarantine and Junk open, and a look in Quarantine settles it" {
  filter = [
    filter_rule([:has_large_attachments], :quarantine),
    filter_rule([:has_attachments], :mark),
  ]
  var call = Interview { company: office([("ada@in", mailbox())], filter), caller: "ada@in" }
  expect open_places(call) == ["ada@in Inbox", "- Quarantine", "ada@in Junk"]
  call.look(quarantine, true)
  expect open_places(call) == ["- Quarantine"]
  call.look(quarantine, false)
  expect open_places(call) == ["ada@in Inbox", "ada@in Junk"]
}

test "a stranger is named by no filter rule and no entry" {
  company = office(
    [("ada@in", mailbox([], lists_of(blocked: ["someone", "xi@out"], safe: ["far"])))],
    [filter_rule([:from_domain("away")], :quarantine), filter_rule([], :mark)],
  )
  expect open_places(Interview { company, caller: "ada@in", sender: :stranger }) == ["ada@in Junk"]
}
