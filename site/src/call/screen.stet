// The screen for one call.
import avatar { Avatar }
import icons { Icon }
import ../app { Frame, NotFound }
import ../demo/harbor_finch { at }
import ../demo/tickets { tickets }
import ../desk { Line }
import ../kept_call { Call }
import ../map/picture { RouteMap }
import ../map/routes { spot_to_blame }
import ../old_calls
import ../settings
import ../trace/explanations { Explanation }
import ../trace/interview { Interview }
import ../trace/stage { Stage, stage_of }
import ../trace/survey { Survey, survey }
import ./conclusion { Conclusion, DeadEnd }
import ./notes { Notes }
import ./offers { offers_on }
import ./path_rules { PathRules }
import ./question { AddressOffer, AnswerOffer, QuestionCard }
import ./remedy { Applied, Remedies }
import ./search { SearchCard }

view TicketCall(number: Int) at "/tickets/{number}" in Frame {
  if tickets.first_where(ticket => ticket.number == number) is some(ticket) {
    <CallScreen line={Line { caller: ticket.caller, ticket }}/>
  } else {
    <NotFound/>
  }
}

view WalkIn(name: Text) at "/callers/{name}" in Frame {
  if settings.company.mailbox(at(name)) is none {
    <NotFound/>
  } else {
    <CallScreen line={Line { caller: at(name) }}/>
  }
}

view CallScreen(line: Line) {
  live call = desk.call_on(line)
  live interview = @call.interview
  live surveyed = survey(@interview)
  live stage = stage_of(@interview, @surveyed)
  live offered = offers_on(@call, @stage)
  live is_closed = @call.is_closed()
  live has_begun = @is_closed or not @interview.is_fresh() or not @offered.replacements.is_empty()

  // Where several explanations are open, the page shows one of them at a time.
  live explanations = if @stage is :conclude(all) { all } else { [] }
  live explanation =
    @explanations.get(@explanations.find_where(it => @call.has_chosen(it.cause)) else 0)

  <main class="call" class.is-concluded={@explanation is not none or @is_closed}>
    <Caller line={line} has_begun={@has_begun}/>
    <div class="conversation">
      if @call.has_lost_looks {
        <p class="alert" role="status">
          "The settings have changed, so the folders need another look."
        </p>
      }
      <Notes line={line} interview={@interview} is_closed={@is_closed}/>
      for detail in @offered.replacements {
        <AnswerOffer line={line} interview={@interview} detail={detail}/>
      }
      if not old_calls.is_bare_record(@call, @stage) {
        <Step line={line} call={@call} survey={@surveyed} stage={@stage} shown={@explanation}/>
      }
      if @offered.has_address {
        <AddressOffer line={line} interview={@interview}/>
      }
    </div>
    if @call.applied is some(fix) {
      <div class="remedy"><Applied line={line} call={@call} fix={fix}/></div>
    } else if @explanation is some(shown) {
      <div class="remedy">
        <Remedies key={shown.cause} line={line} interview={@interview} explanation={shown}/>
      </div>
    }
    if @surveyed is some(found) {
      <Evidence interview={@interview} survey={found} stage={@stage} explanation={@explanation}/>
    }
  </main>
}

// The card for the stage that the call is at. `shown` is the explanation on show.
view Step(line: Line, call: Call, survey: Survey?, stage: Stage, shown: Explanation?) {
  live interview = call.interview

  match stage {
    // Words that leave too many cases get a fresh card, so that Enter can't make them the subject.
    :ask(question) => <QuestionCard
      key={(question.detail, if question.detail == :subject { @interview.subject } else { none })}
      line={line}
      interview={@interview}
      question={question}
      survey={survey}
    />
    :look(places) => if survey is some(found) {
      <SearchCard line={line} interview={@interview} survey={found} places={places}/>
    }
    :conclude(all) => if shown is some(explanation) {
      <Conclusion
        line={line}
        interview={@interview}
        explanations={all}
        shown={explanation}
        is_closed={call.is_closed()}
        on.choose={desk.choose(line, value)}
      />
    }
    :dead_end => <DeadEnd interview={@interview}/>
  }
}

// Once there's an explanation on show, the map and the rules are those of its cases alone.
view Evidence(interview: Interview, survey: Survey, stage: Stage, explanation: Explanation?) {
  live shown = Survey { ..survey, remaining: explanation?.cases else survey.remaining }
  live loops = explanation?.parts_of_loops() else []
  live blamed = if explanation is some(found) { spot_to_blame(found.cause) } else { none }
  live asked = if stage is :ask(question) { question.reason } else { none }

  <div class="evidence">
    <RouteMap interview={interview} survey={@shown} blamed={@blamed} loops={@loops}/>
    if not @shown.remaining.is_empty() {
      <PathRules
        company={interview.company}
        cases={@shown.remaining}
        asked={@asked}
        blamed={explanation?.cause}
      />
    }
  </div>
}

view Caller(line: Line, has_begun: Bool) {
  mailbox = settings.company.known_mailbox(line.caller)

  <header class="caller">
    <title>"{mailbox.name} · Where Did That Email Go"</title>
    <Avatar name={mailbox.name} aria-hidden="true"/>
    <div>
      <h1>
        {mailbox.name}
        <small>
          if line.ticket is some(ticket) {
            "{mailbox.role} · Ticket {ticket.number}"
          } else {
            "{mailbox.role} · Walk-in"
          }
        </small>
      </h1>
      <p>"“{line.ticket?.complaint else "Someone sent me an email, and it never arrived."}”"</p>
    </div>
    <button class="ghost" disabled={not has_begun} on.click={desk.start_over(line)}>
      <Icon name={icons.rotate_ccw}/>"Start over"
    </button>
  </header>
}
