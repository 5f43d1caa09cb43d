import ./office { lists_of }

fn read(typed: Str) -> Party fails EntryRefusal { parse_party(typed, "here.example") }

test "an entry is trimmed, and its case is ignored" {
  expect read(" PostBox.example ") == :domain("postbox.example")
  expect read("\u{a0}Greta@CAFÉ\t") == :address("greta@café")
  expect read("mail.here.example") == :domain("mail.here.example")
}

test "what's neither an address nor a domain is refused" {
  typed =
    each("", " ", "postbox", "a b.example", "@a.example", "a.b@", "a@b@c.example", "Greta Lind")
  expect read(typed) fails :unreadable
}

test "the company's own domain and addresses are refused" {
  expect read(each(" HERE.example", "owen@here.example", "Nobody@Here.Example")) fails :inside
}

test "an address's entry beats its domain's, and a domain doesn't cover its subdomains" {
  lists = lists_of(blocked: ["out", "uma@away"], safe: ["xi@out", "away"])
  senders = ["yan@out", "xi@out", "uma@away", "vi@away", "kai@mail.out"]
  expect senders.map(sender => judge(lists, sender, none)) == [
    Judgment { junk: :blocked(:domain("out")) },
    Judgment { spared_by: :address("xi@out") },
    Judgment { junk: :blocked(:address("uma@away")) },
    Judgment {},
    Judgment {},
  ]
}

test "a marked message is junk unless its sender is safe, and a blocked entry comes first" {
  lists = lists_of(blocked: ["out"], safe: ["away"])
  expect ["xi@out", "vi@away", "vi@mail.away"].map(sender => judge(lists, sender, 3)) == [
    Judgment { junk: :blocked(:domain("out")) },
    Judgment { spared_by: :domain("away") },
    Judgment { junk: :marked(3) },
  ]
}
