// What has been asked, and where the technician has looked. Any line can be taken back.
import ../desk { Line }
import ../trace/interview { Interview }
import ../words/asking { noted, prompt }
import ../words/names { noun, place_name }

pub view Notes(line: Line, interview: Interview, is_closed: Bool) {
  if interview.is_fresh() { return }

  <ol class="notes" aria-label="Notes">
    for detail in interview.asked {
      <li>
        <div><small>{prompt(detail)}</small><strong>{noted(interview, detail)}</strong></div>
        <button
          class="ghost small"
          hidden={is_closed}
          aria-label="Change the {noun(detail)}"
          on.click={desk.update(line, it => it.forget(detail))}
        >
          "Change"
        </button>
      </li>
    }
    for look in interview.looks key look.place {
      name = place_name(interview.company, look.place)
      <li class={if look.is_there { "found" } else { "empty-handed" }}>
        <div>
          <small>"Looked in {name}"</small>
          <strong>
            if look.is_there { "It’s there" } else { "Not there" }
          </strong>
        </div>
        <button
          class="ghost small"
          hidden={is_closed}
          aria-label="Look again in {name}"
          on.click={desk.update(line, it => it.forget_look(look.place))}
        >
          "Look again"
        </button>
      </li>
    }
  </ol>
}
