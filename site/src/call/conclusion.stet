// The card that says where the message went, and which setting sent it there.
import browser
import icons { Icon }
import widgets/tabs
import widgets/toasts
import ../desk { Line }
import ../mail/company { Company }
import ../trace/causes { Cause }
import ../trace/explanations { Explanation, open_details }
import ../trace/interview { Interview }
import ../words/caveats { about_endings, caveats, how_to_settle }
import ../words/names { ending_name, local_part, noun, short }
import ../words/reports { report_on }
import ../words/summary { summary }

pub view Conclusion(
  line: Line,
  interview: Interview,
  explanations: List<Explanation>,
  shown: Explanation,
  is_closed: Bool,
  on.choose: Cause,
) {
  live causes = explanations.map(explanation => explanation.cause)

  <section class="step">
    if explanations.size == 1 {
      <ShownExplanation interview={interview} explanations={explanations} explanation={shown}/>
    } else {
      <h2 id="step" tabindex="-1" autofocus>
        "There are {explanations.size} possible explanations"
      </h2>
      if not is_closed {
        <AskAgain line={line} interview={interview} explanations={explanations}/>
      }
      <tabs.Tabs
        id="explanations"
        aria-label="Explanations"
        items={@causes}
        selected={shown.cause}
        on.select={on.choose(value)}
      >
        view label(cause) { "Explanation {@causes.find(cause).map(at => at + 1) else 0}" }
      </tabs.Tabs>
      <tabs.Panel id="explanations" class="explanation">
        <ShownExplanation
          key={shown.cause}
          interview={interview}
          explanations={explanations}
          explanation={shown}
        />
      </tabs.Panel>
    }
  </section>
}

// Offers the unknown details that could still tell the explanations apart.
view AskAgain(line: Line, interview: Interview, explanations: List<Explanation>) {
  live details = open_details(interview.company, explanations)

  <p class="muted">"They all fit what’s known.{how_to_settle(@details)}"</p>
  <div class="row">
    for detail in @details {
      <button on.click={desk.update(line, it => it.forget(detail))}>
        "Ask about the {noun(detail)} again"
      </button>
    }
  </div>
}

view ShownExplanation(
  interview: Interview,
  explanations: List<Explanation>,
  explanation: Explanation,
) {
  live report = report_on(interview.company, interview.caller, explanation.cause)

  <p class="stamp" class.is-fine={explanation.cause == :in_inbox}>{@report.stamp}</p>
  if explanations.size == 1 {
    <h2 id="step" tabindex="-1" autofocus>{@report.headline}</h2>
  } else {
    <h3 class="headline">{@report.headline}</h3>
  }
  <p class="story">{@report.story}</p>
  if @report.setting is some(setting) {
    <div class="culprit">
      <small>"Responsible"</small>
      <strong>{setting.name}</strong>
      <p>{setting.text}</p>
      <a href="/settings/{setting.owner.map(owner => Text(local_part(owner))) else "filter"}">
        "See it in the settings"
      </a>
    </div>
  }
  <Loops company={interview.company} explanation={explanation}/>
  <Endings company={interview.company} explanation={explanation}/>
  for text in caveats(interview, explanation) { <p class="caveat">{text}</p> }
  <button class="small copy" on.click={copy_out(summary(interview, explanations, explanation))}>
    <Icon name={icons.copy_icon}/>"Copy a summary"
  </button>
}

action copy_out(text: Text) {
  skip if running

  if await Clipboard.write(text) {
    toasts.show("Copied", kind: :success)
  } else {
    toasts.show("This browser wouldn’t copy it.", kind: :error)
  }
}

view Loops(company: Company, explanation: Explanation) {
  for at, its_loop in explanation.loops() key at {
    <div class="loop">
      <strong>
        <Icon name={icons.repeat}/>
        if its_loop.is_certain {
          "It went round a forwarding loop"
        } else {
          "It may have gone round a forwarding loop"
        }
      </strong>
      <ul aria-label="Addresses in the loop">
        for address in its_loop.members {
          <li>
            {short(company, address)}
            if its_loop.doubtful.has(address) { " (perhaps)" }
          </li>
        }
      </ul>
      <p>"The copy that came back round was dropped."</p>
    </div>
  }
}

view Endings(company: Company, explanation: Explanation) {
  <div class="endings">
    <small>"Where it ended up"</small>
    <ul>
      for ending in explanation.endings(company) key ending.what {
        <li>
          <Icon name={if ending.what is :landed(_) { icons.folder } else { icons.mail_x }}/>
          {ending_name(company, ending.what)}
          if not ending.is_certain { " (perhaps)" }
        </li>
      }
    </ul>
    if about_endings(company, explanation) is some(text) { <p>{text}</p> }
  </div>
}

pub view DeadEnd(interview: Interview) {
  <section class="step">
    <p class="stamp">"No trace"</p>
    <h2 id="step" tabindex="-1" autofocus>"No setting explains that"</h2>
    <p>
      "With these answers, the settings would have put it somewhere else. Go over the notes above, and change any that might be wrong."
    </p>
    if not interview.has_found_it() {
      <p class="muted">
        "If they’re all right, it was sent to an address that doesn’t lead here, or moved by hand, or never sent. Ask the sender for a copy."
      </p>
    }
  </section>
}
