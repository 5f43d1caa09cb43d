// What has been asked and answered so far. Any line can be taken back.
import ../desk { Line }
import ../trace/interview { Interview }
import ../words/asking { noted, prompt }
import ../words/names { noun }

pub view Notes(line: Line, interview: Interview) {
  if interview.asked.is_empty() { return }

  <ol class="notes" aria-label="Notes">
    for detail in interview.asked {
      <li>
        <div><small>{prompt(detail)}</small><strong>{noted(interview, detail)}</strong></div>
        <button
          class="ghost small"
          aria-label="Change the {noun(detail)}"
          on.click={desk.update(line, it => it.forget(detail))}
        >
          "Change"
        </button>
      </li>
    }
  </ol>
}
