// The screen for one call.
import avatar { Avatar }
import icons { Icon }
import ./search { SearchCard }
import ../app { Frame, NotFound }
import ../demo/harbor_finch { at }
import ../demo/tickets { tickets }
import ../desk { Line }
import ../trace/stage { stage_of }
import ../trace/survey { survey }
import ./conclusion { Conclusion, DeadEnd }
import ./notes { Notes }
import ./question { QuestionCard }

view TicketCall(number: Int) at "/tickets/{number}" in Frame {
  if tickets.first_where(ticket => ticket.number == number) is some(ticket) {
    <Call line={Line { caller: ticket.caller, ticket }}/>
  } else {
    <NotFound/>
  }
}

view WalkIn(name: Text) at "/callers/{name}" in Frame {
  if desk.company.mailbox(at(name)) is none {
    <NotFound/>
  } else {
    <Call line={Line { caller: at(name) }}/>
  }
}

view Call(line: Line) {
  live interview = desk.interview_on(line)
  live surveyed = survey(@interview)
  live stage = stage_of(@interview, @surveyed)

  <main class="call">
    <Caller line={line} has_begun={not @interview.is_fresh()}/>
    <div class="conversation">
      <Notes line={line} interview={@interview}/>
      match @stage {
        :ask(question) => <QuestionCard
          key={question.detail}
          line={line}
          interview={@interview}
          question={question}
          survey={@surveyed}
        />
        :look(places) => if @surveyed is some(found) {
          <SearchCard line={line} interview={@interview} survey={found} places={places}/>
        }
        :conclude(findings) => <Conclusion line={line} interview={@interview} findings={findings}/>
        :dead_end => <DeadEnd interview={@interview}/>
      }
    </div>
  </main>
}

view Caller(line: Line, has_begun: Bool) {
  mailbox = desk.company.known_mailbox(line.caller)

  <header class="caller">
    <title>"{mailbox.name} · Where Did That Email Go"</title>
    <Avatar name={mailbox.name} aria-hidden="true"/>
    <div>
      <h1>
        {mailbox.name}
        <small>
          if line.ticket is some(ticket) {
            "{mailbox.role} · Ticket {ticket.number}"
          } else {
            "{mailbox.role} · Walk-in"
          }
        </small>
      </h1>
      <p>"“{line.ticket?.complaint else "Someone sent me an email, and it never arrived."}”"</p>
    </div>
    <button class="ghost" disabled={not has_begun} on.click={desk.start_over(line)}>
      <Icon name={icons.rotate_ccw}/>"Start over"
    </button>
  </header>
}
