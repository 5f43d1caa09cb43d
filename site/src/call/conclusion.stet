// The card that says where the message went, and which setting sent it there.
import browser
import icons { Icon }
import widgets/tabs
import widgets/toasts
import ../desk { Line }
import ../mail/company { Company }
import ../trace/causes { Cause }
import ../trace/interview { Interview }
import ../trace/stage { Finding, open_details }
import ../words/names { ending_name, local_part, noun, short }
import ../words/verdicts { about_endings, caveats, how_to_settle, summary, verdict }

pub view Conclusion(
  line: Line,
  interview: Interview,
  findings: List<Finding>,
  shown: Finding,
  is_closed: Bool,
  on.choose: Cause,
) {
  live causes = findings.map(finding => finding.cause)

  <section class="step">
    if findings.size == 1 {
      <Explanation interview={interview} findings={findings} finding={shown}/>
    } else {
      <h2 id="step" tabindex="-1" autofocus>"There are {findings.size} possible explanations"</h2>
      if not is_closed {
        <AskAgain line={line} interview={interview} findings={findings}/>
      }
      <tabs.Tabs
        id="findings"
        aria-label="Explanations"
        items={@causes}
        selected={shown.cause}
        on.select={on.choose(value)}
      >
        view label(cause) { "Explanation {@causes.find(cause).map(at => at + 1) else 0}" }
      </tabs.Tabs>
      <tabs.Panel id="findings" class="explanation">
        <Explanation key={shown.cause} interview={interview} findings={findings} finding={shown}/>
      </tabs.Panel>
    }
  </section>
}

// Offers the unknown details that could still tell the findings apart.
view AskAgain(line: Line, interview: Interview, findings: List<Finding>) {
  live details = open_details(interview.company, findings)

  <p class="muted">"They all fit what’s known.{how_to_settle(@details)}"</p>
  <div class="row">
    for detail in @details {
      <button on.click={desk.update(line, it => it.forget(detail))}>
        "Ask about the {noun(detail)} again"
      </button>
    }
  </div>
}

view Explanation(interview: Interview, findings: List<Finding>, finding: Finding) {
  live said = verdict(interview.company, interview.caller, finding.cause)

  <p class="stamp" class.is-fine={finding.cause == :in_inbox}>{@said.stamp}</p>
  if findings.size == 1 {
    <h2 id="step" tabindex="-1" autofocus>{@said.headline}</h2>
  } else {
    <h3 class="headline">{@said.headline}</h3>
  }
  <p class="story">{@said.story}</p>
  if @said.setting is some(setting) {
    <div class="culprit">
      <small>"Responsible"</small>
      <strong>{setting.name}</strong>
      <p>{setting.text}</p>
      <a href="/settings/{setting.owner.map(owner => Text(local_part(owner))) else "filter"}">
        "See it in the settings"
      </a>
    </div>
  }
  <Loops company={interview.company} finding={finding}/>
  <Endings company={interview.company} finding={finding}/>
  for text in caveats(interview, finding) { <p class="caveat">{text}</p> }
  <button class="small copy" on.click={copy_out(summary(interview, findings, finding))}>
    <Icon name={icons.copy_icon}/>"Copy a summary"
  </button>
}

action copy_out(text: Text) {
  skip if running

  if await Clipboard.write(text) {
    toasts.show("Copied", kind: :success)
  } else {
    toasts.show("This browser wouldn’t copy it.", kind: :error)
  }
}

view Loops(company: Company, finding: Finding) {
  for at, circle in finding.loops() key at {
    <div class="loop">
      <strong>
        <Icon name={icons.repeat}/>
        if circle.is_certain {
          "It went round a forwarding loop"
        } else {
          "It may have gone round a forwarding loop"
        }
      </strong>
      <ul aria-label="Addresses in the loop">
        for address in circle.members {
          <li>
            {short(company, address)}
            if circle.doubtful.has(address) { " (perhaps)" }
          </li>
        }
      </ul>
      <p>"The copy that came back round was dropped."</p>
    </div>
  }
}

view Endings(company: Company, finding: Finding) {
  <div class="endings">
    <small>"Where it ended up"</small>
    <ul>
      for ending in finding.endings(company) key ending.what {
        <li>
          <Icon name={if ending.what is :landed(_) { icons.folder } else { icons.mail_x }}/>
          {ending_name(company, ending.what)}
          if not ending.is_certain { " (perhaps)" }
        </li>
      }
    </ul>
    if about_endings(company, finding) is some(text) { <p>{text}</p> }
  </div>
}

pub view DeadEnd(interview: Interview) {
  <section class="step">
    <p class="stamp">"No trace"</p>
    <h2 id="step" tabindex="-1" autofocus>"No setting explains that"</h2>
    <p>
      "With these answers, the settings would have put it somewhere else. Go over the notes above, and change any that might be wrong."
    </p>
    if not interview.has_found_it() {
      <p class="muted">
        "If they’re all right, it was sent to an address that doesn’t lead here, or moved by hand, or never sent. Ask the sender for a copy."
      </p>
    }
  </section>
}
