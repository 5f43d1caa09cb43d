// The fixes for an explanation, each with what it would do to the sample mail.
import icons { Icon }
import ../demo/samples { samples }
import ../demo/tickets { tickets }
import ../desk { Line }
import ../kept_call { Call }
import ../mail/company { Company }
import ../settings
import ../trace/explanations { Explanation }
import ../trace/fixes { Fix }
import ../trace/interview { Interview }
import ../trace/preview { Effect, Move, Preview, previews }
import ../words/names { loop_name, short }
import ../words/remedies { effect_text, endings_text, fix_title, rule_after }

table effect_badge(effect: Effect) -> (Str, Literal) {
  :works         => ("Fixes it", "badge success")
  :may_work      => ("Might fix it", "badge warning")
  :fails_to_work => ("Not enough", "badge danger")
}

pub view Remedies(line: Line, interview: Interview, explanation: Explanation) {
  live all = previews(interview, explanation, samples)
  var chosen: Fix? = none
  live shown = @all.get(@all.find_where(it => it.fix == @chosen) else 0)

  if @all.is_empty() { return }

  <section class="step">
    <h2>"Try a fix"</h2>
    <div class="fixes" role="radiogroup" aria-label="Fixes">
      for tried in @all key tried.fix {
        is_chosen = tried.fix == @shown?.fix
        <div class="fix" class.is-chosen={is_chosen}>
          <Choice
            company={interview.company}
            tried={tried}
            is_chosen={is_chosen}
            on.choose={@chosen = tried.fix}
          />
          if is_chosen {
            <div class="preview">
              <Consequences interview={interview} tried={tried}/>
              <button class="primary" on.click={desk.apply(line, tried.fix)}>
                <Icon name={icons.wrench}/>"Apply this fix"
              </button>
            </div>
          }
        </div>
      }
    </div>
  </section>
}

view Choice(company: Company, tried: Preview, is_chosen: Bool, on.choose) {
  title = fix_title(company, tried.fix)
  (effect, tone) = effect_badge(tried.effect)

  <label>
    <input type="radio" name="fix" aria-label={title} checked={is_chosen} on.change={on.choose()}/>
    <div>
      <strong>{title}</strong>
      <span>
        <span class={tone}>{effect}</span>
        <small>"Moves {tried.moves.size.with_noun("sample", "samples")}"</small>
      </span>
    </div>
  </label>
}

view Consequences(interview: Interview, tried: Preview) {
  company = interview.company

  if rule_after(company, tried.fix) is some(text) { <p class="new-rule">{text}</p> }
  <p class="effect">{effect_text(company, interview.caller, tried)}</p>
  for at, members in tried.loops key at {
    <p class="alert warning">"It could still loop through {loop_name(company, members)}."</p>
  }
  if not tried.sample_loops.is_empty() {
    <div class="alert warning sample-loops">
      <strong>"It would send sample mail round a new or larger loop"</strong>
      <ul>
        for at, warning in tried.sample_loops key at {
          subject = samples[warning.sample].subject.line
          <li>"“{subject}” would go round {loop_name(company, warning.members)}."</li>
        }
      </ul>
    </div>
  }
  <h3>
    if tried.moves.is_empty() {
      "None of the {samples.size} sample messages would move"
    } else {
      "{tried.moves.size} of the {samples.size} sample messages would also move"
    }
  </h3>
  <ul class="moves">
    for move in tried.moves key move.sample { <MovedSample company={company} move={move}/> }
  </ul>
}

view MovedSample(company: Company, move: Move) {
  sample = samples[move.sample]

  <li>
    <div>
      <strong>{sample.subject.line}</strong>
      <small>"From {company.name_of(sample.sender)} to {short(company, sample.address)}"</small>
    </div>
    <div class="change">
      if not move.lost.is_empty() {
        <span class="lost">
          <small>"No longer"</small><del>{endings_text(company, move.lost)}</del>
        </span>
      }
      if not move.gained.is_empty() {
        <span class="gained">
          <small>"Now"</small><ins>{endings_text(company, move.gained)}</ins>
        </span>
      }
    </div>
  </li>
}

pub view Applied(line: Line, call: Call, fix: Fix) {
  live next =
    tickets.first_where(ticket => ticket != line.ticket and not ticket.is_fixed(settings.company))
  live is_still_open = line.ticket is some(ticket) and not ticket.is_fixed(settings.company)

  <section class="step applied">
    <h2 tabindex="-1" autofocus><Icon name={icons.wrench}/>"Fix applied"</h2>
    <p>"{fix_title(call.interview.company, fix)}."</p>
    if @is_still_open {
      <p class="alert warning">
        "The message would still miss the Inbox, so the ticket stays open. Start over to trace it under the new settings."
      </p>
    }
    <div class="row">
      if @next is some(ticket) {
        <a class="button primary" href="/tickets/{ticket.number}">"Next ticket"</a>
      } else {
        <a class="button primary" href="/">"Back to the help desk"</a>
      }
      if desk.can_undo(call) { <button on.click={desk.undo(line)}>"Undo the fix"</button> }
    </div>
  </section>
}
