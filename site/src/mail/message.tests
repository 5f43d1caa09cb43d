import ./subject { phrase_of }

const order = Message {
  sender: "ines@cafe.example",
  address: "sales@here.example",
  subject: Subject("WHOLESALE order for the CAFÉ"),
  attachments: :small,
}

test "a phrase matches in any case, even inside a word" {
  expect order.passes(:subject_has("sale")) and order.passes(:subject_has(phrase_of("Café")))
  expect not order.passes(:subject_has("sales"))
}

test "a phrase doesn't match across the pieces of a subject" {
  subject = Subject { pieces: ["over", "due"] }
  expect subject.has("due") and not subject.has("overdue")
}

test "a domain has to match whole" {
  expect order.passes(:from_domain("cafe.example"))
  expect not order.passes(:from_domain("fe.example"))
  expect not order.passes(:from_domain("here.example"))
}

test "the sender and the address aren't confused" {
  expect order.passes(:from("ines@cafe.example")) and order.passes(:sent_to("sales@here.example"))
  expect not order.passes(:from("sales@here.example"))
  expect not order.passes(:sent_to("ines@cafe.example"))
}

test "large attachments are attachments too" {
  messages = Attachments.all.map(attachments => Message { ..order, attachments })
  expect messages.map(message => message.passes(:has_attachments)) == [false, true, true]
  expect messages.map(message => message.passes(:has_large_attachments)) == [false, false, true]
}

test parse_address {
  " Loans@TidewaterBank.example " => "loans@tidewaterbank.example"
  "\u{a0}INÊS@café\t"             => "inês@café"
  "a@b"                           => "a@b"
  ""                              => none
  "loans"                         => none
  "loans@"                        => none
  "@c.example"                    => none
  "a@b@c.example"                 => none
  "two words@c.example"           => none
  "a@c.\u{a0}example"             => none
}
