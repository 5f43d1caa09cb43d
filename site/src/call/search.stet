// The card that lists the folders to look in, and the dialog that opens one.
import icons { Icon }
import widgets/dialog { Dialog }
import ../demo/tickets { Ticket }
import ../desk { Line }
import ../mail/delivery { Place }
import ../trace/interview { Interview }
import ../trace/survey { Survey }
import ../words/asking { how_it_gets_there, wanted }
import ../words/names { place_name, short }

pub view SearchCard(line: Line, interview: Interview, survey: Survey, places: List<Place>) {
  var opened: Place? = none

  fn record(place: Place, is_there: Bool) {
    @opened = none
    desk.update(line, it => it.look(place, is_there))
    Window.focus("step")
  }

  company = interview.company

  <section class="step">
    <h2 id="step" tabindex="-1" autofocus>
      if interview.has_found_it() {
        "There may be another copy"
      } else if places.size == 1 {
        "There’s one folder to look in"
      } else {
        "It could be in {places.size} folders"
      }
    </h2>
    <p class="muted">"Go and look, and say what you find."</p>
    <ul class="folders">
      for place in places key place {
        name = place_name(company, place)
        <li>
          <Icon name={icons.folder}/>
          <div>
            <strong>{name}</strong>
            <small>{how_it_gets_there(company, survey.remaining, place)}</small>
          </div>
          if line.ticket is none {
            <span class="answers">
              <button aria-label="It’s in {name}" on.click={record(place, true)}>
                "It’s here"
              </button>
              <button aria-label="It isn’t in {name}" on.click={record(place, false)}>
                "Not here"
              </button>
            </span>
          } else {
            <button aria-label="Open {name}" on.click={@opened = place}>"Open"</button>
          }
        </li>
      }
    </ul>
    if @opened is some(place) and line.ticket is some(ticket) {
      <Folder
        interview={interview}
        ticket={ticket}
        place={place}
        on.answer={record(place, value)}
        on.close={@opened = none}
      />
    }
  </section>
}

view Folder(interview: Interview, ticket: Ticket, place: Place, on.answer: Bool, on.close) {
  live messages = ticket.folder_contents(interview.company, place)

  company = interview.company

  <Dialog aria-label={place_name(company, place)} class="folder" on.close={on.close()}>
    <h2 tabindex="-1" autofocus><Icon name={icons.folder_open}/>{place_name(company, place)}</h2>
    <p class="muted">"“{ticket.complaint}”"</p>
    <p class="wanted">{wanted(interview)}</p>
    if @messages.is_empty() { <p class="empty">"This folder is empty."</p> }
    <ul class="mail">
      for at, message in @messages key at {
        <li>
          <strong>{company.name_of(message.sender)}</strong>
          <small>"to {short(company, message.address)}"</small>
          <span class="subject">{message.subject.line}</span>
          if message.attachments != :nothing {
            <small>
              <Icon name={icons.paperclip}/>
              if message.attachments == :large { "Over 10 MB" } else { "Small" }
            </small>
          }
        </li>
      }
    </ul>
    <footer>
      <button class="ghost" on.click={on.close()}>"Close"</button>
      <button on.click={on.answer(false)}>"Not here"</button>
      <button disabled={@messages.is_empty()} on.click={on.answer(true)}>"It’s here"</button>
    </footer>
  </Dialog>
}
