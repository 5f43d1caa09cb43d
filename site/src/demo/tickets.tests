import ../trace/causes { RuleId }
import ../trace/interview { Interview, Sender }
import ../trace/preview { Effect, moves, previews }
import ../trace/stage { Finding, stage_of }
import ../trace/survey { survey }
import ./harbor_finch { original }

fn play(ticket: Ticket) -> (Interview, Finding) {
  var call = Interview { company: original, caller: ticket.caller }
  loop {
    match stage_of(call, survey(call)) {
      :ask(question) => call.answer(ticket.reply(question.detail))
      :look(places) =>
        call.look(places[0], ticket.folder_contents(original, places[0]).has(ticket.message))
      :conclude([finding]) => return (call, finding)
      else => panic("there isn't one finding")
    }
  }
}

fn rule_of(owner: Str, position: Size) -> RuleId { RuleId { mailbox: at(owner), position } }

test "each ticket ends on the cause that it was written for" {
  expect tickets.map(ticket => play(ticket).1.cause) == [
    :filed(rule_of("priya", 1)),
    :hidden(rule_of("invoices", 1), 0),
    :forwarded(at("lena")),
    :refused(at("jobs")),
    :left_out(at("roastery")),
    :filed(rule_of("elif", 2)),
    :redirected(rule_of("noor", 0)),
    :quarantined(0),
    :junked(at("owen"), :marked(1)),
    :skipped(rule_of("invoices", 1), :blocked(:domain("cafelumen.example"))),
  ]
}

test "each ticket's best fix brings its message back, and closes no other ticket" {
  for ticket in tickets {
    (call, finding) = play(ticket)
    best = previews(call, finding, samples.samples)[0]
    fixed = best.fix.applied_to(original)

    // Dana can't say whether it was marked as junk, and nobody asks Marcus about the attachments.
    expect best.effect == if ticket.number is 104 | 110 { Effect.may_work } else { Effect.works }
    expect tickets.filter(other => other.is_fixed(fixed)) == [ticket]
  }
}

test "the filter and the lists move none of the 33 samples from before them" {
  var bare = Company { ..original, filter: [] }
  for address in bare.mailboxes() { bare.known_mailbox(address).lists.clear() }
  expect moves(bare, original, samples.samples).map(move => move.sample) == [33, 34, 35]
}

test "every message is from someone whom the interview can name" {
  messages = samples.samples + tickets.map(ticket => ticket.message)
  expect messages.all(
    message => original.parse_sender(message.sender) == message.sender
      and original.entries.has(message.address)
  )
}

test "a caller's answers are true of the ticket's message" {
  for ticket in tickets {
    var call = Interview { company: original, caller: ticket.caller }
    for detail in Detail.all {
      call.answer(Ticket { ..ticket, forgotten: [] }.reply(detail))
    }

    message = ticket.message
    expect call.address == message.address and call.sender == Sender.known(message.sender)
    expect call.subject == message.subject and call.attachments == message.attachments
  }
}
