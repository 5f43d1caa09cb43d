import ../mail/office { rule_id }
import ../mail/subject { Wording }
import ../trace/explanations { Explanation }
import ../trace/interview { Interview, Sender }
import ../trace/preview { Effect, moves, previews }
import ../trace/stage { stage_of }
import ../trace/survey { survey }
import ../words/names { place_name }
import ../words/remedies { fix_title }
import ./harbor_finch { original }

// The last part has each question, and each list of places, on the way to the explanation.
fn play(ticket: Ticket) -> (Interview, Explanation, List<Text>) {
  var call = Interview { company: original, caller: ticket.caller }, steps = List<Text>()
  loop {
    match stage_of(call, survey(call)) {
      :ask(question) => {
        steps.push("{question.detail.name}?")
        call.answer(ticket.reply(question.detail))
      }
      :look(places) => {
        steps.push(places.map(place => place_name(original, place)).join(", "))
        call.look(places[0], ticket.folder_contents(original, places[0]).has(ticket.message))
      }
      :conclude([explanation]) => return (call, explanation, steps)
      else => panic("there isn't one explanation")
    }
  }
}

test "each ticket ends on the cause that it was written for" {
  expect tickets.map(ticket => play(ticket).1.cause) == [
    :filed(rule_id(at("priya"), 1)),
    :skipped(rule_id(at("invoices"), 1), :stop_rule(0)),
    :forwarded(at("lena")),
    :refused(at("jobs")),
    :left_out(at("roastery")),
    :filed(rule_id(at("elif"), 2)),
    :redirected(rule_id(at("noor"), 0)),
    :quarantined(0),
    :junked(at("owen"), :marked(1)),
    :skipped(rule_id(at("invoices"), 1), :junk(:blocked(:domain("cafelumen.example")))),
  ]
}

test "each ticket asks these questions, lists these places and offers these fixes" {
  expected: List<List<Text>> = [
    [
      "address?",
      "sender?",
      "subject?",
      "Priya › Promotions, Priya › Announcements",
      "Skip “Shop offers” when it’s from Inês Duarte",
      "Give Priya a new first rule, “From Inês Duarte”",
      "Skip “Shop offers” when the subject contains “wholesale”",
      "Turn off Priya’s rule “Shop offers”",
    ],
    [
      "address?",
      "sender?",
      "subject?",
      "attachments?",
      "Marcus › Inbox, Billing › Large files, Billing › Inbox",
      "Billing › Large files",
      "Move “Invoices to Marcus” above “Park big files”",
      "Let later rules run after “Park big files”",
      "Give Billing a new first rule, “From Mateo Quispe”",
    ],
    [
      "sender?",
      "subject?",
      "Turn off Lena’s forwarding",
      "Keep a copy in Lena’s mailbox",
      "Turn off Tomás’s rule “Away until March”",
    ],
    [
      "address?",
      "sender?",
      "subject?",
      "Quarantine, Dana › Junk, Dana › Inbox",
      "Dana › Junk, Dana › Inbox",
      "Dana › Inbox",
      "Let anyone write to jobs@",
    ],
    [
      "sender?",
      "Sam › Inbox",
      "address?",
      "subject?",
      "Elif › Inbox, Owen › Inbox",
      "Add Sam to roastery@",
    ],
    [
      "sender?",
      "subject?",
      "attachments?",
      "Quarantine, Elif › Junk, Elif › Deleted Items, Elif › Paperwork, Elif › Tracking",
      "Elif › Junk, Elif › Deleted Items, Elif › Paperwork, Elif › Tracking",
      "Elif › Deleted Items, Elif › Paperwork, Elif › Tracking",
      "Give Elif a new first rule, “From Northstar Customs Desk”",
      "Skip “Automatic notices” when it’s from Northstar Customs Desk",
      "Turn off Elif’s rule “Automatic notices”",
    ],
    [
      "address?",
      "sender?",
      "subject?",
      "Quarantine, Noor › Junk, Noor › Inbox",
      "Noor › Junk, Noor › Inbox",
      "Noor › Inbox",
      "Turn off Noor’s rule “Backup”",
    ],
    [
      "sender?",
      "subject?",
      "Quarantine",
      "Skip “Fake password resets” when it’s from courses@roastschool.example",
      "Turn off the filter rule “Fake password resets”",
    ],
    [
      "sender?",
      "subject?",
      "Owen › Junk",
      "Skip “Too good to be true” when the subject contains “freeze”",
      "Skip “Too good to be true” when it’s from Mateo Quispe",
      "Make Mateo Quispe a safe sender for Owen",
      "Turn off the filter rule “Too good to be true”",
    ],
    [
      "address?",
      "sender?",
      "subject?",
      "Billing › Junk",
      "Make Inês Duarte a safe sender for Billing",
      "Remove cafelumen.example from Billing’s blocked senders",
    ],
  ]
  for position, ticket in tickets {
    (call, explanation, steps) = play(ticket)
    titles =
      previews(call, explanation, samples.samples).map(tried => fix_title(original, tried.fix))
    expect steps + titles == expected[position]
  }
}

test "each ticket's best fix brings its message back, and closes no other ticket" {
  for ticket in tickets {
    (call, explanation, _) = play(ticket)
    best = previews(call, explanation, samples.samples)[0]
    fixed = best.fix.applied_to(original)

    // Dana can't say whether it was marked as junk, and nobody asks Marcus about the attachments.
    expect best.effect == if ticket.number is 104 | 110 { Effect.may_work } else { Effect.works }
    expect tickets.filter(other => other.is_fixed(fixed)) == [ticket]
  }
}

test "the filter and the lists move none of the 33 samples from before them" {
  var bare = Company { ..original, filter: [] }
  for address in bare.mailboxes() { bare.known_mailbox(address).lists.clear() }
  expect moves(bare, original, samples.samples).map(move => move.sample) == [33, 34, 35]
}

test "every message is from someone whom the interview can name" {
  messages = samples.samples + tickets.map(ticket => ticket.message)
  expect messages.all(
    message => original.parse_sender(message.sender) == message.sender
      and original.entries.has(message.address)
  )
}

test "a caller's answers are true of the ticket's message" {
  for ticket in tickets {
    var call = Interview { company: original, caller: ticket.caller }
    for detail in Detail.all {
      call.answer(Ticket { ..ticket, forgotten: [] }.reply(detail))
    }

    message = ticket.message
    expect call.address == message.address and call.sender == Sender.known(message.sender)
    expect call.subject == Wording.whole(message.subject)
      and call.attachments == message.attachments
  }
}
