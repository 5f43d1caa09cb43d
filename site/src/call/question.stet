// The card that asks one question.
import icons { Icon }
import text_search
import unicode
import widgets/combobox { Combobox }
import ../desk { Line }
import ../mail/company { Company }
import ../mail/message { Address, Attachments }
import ../trace/interview { Answer, Interview, Sender }
import ../trace/questions { Question }
import ../trace/stage { other_groups }
import ../trace/survey { Survey }
import ../words/asking { if_unknown, prompt, spoken, why }
import ../words/names { sender_name, short, who }

pub view QuestionCard(line: Line, interview: Interview, question: Question, survey: Survey?) {
  fn record(answer: Answer) { desk.update(line, it => it.answer(answer)) }

  <section class="step">
    <h2 id="step" tabindex="-1" autofocus>{prompt(question.detail)}</h2>
    <p class="why"><Icon name={icons.split}/><span>{why(interview, question)}</span></p>
    if line.ticket is some(ticket) {
      reply = ticket.reply(question.detail)
      <blockquote class="reply">
        <p>
          <small>"{who(interview.company, line.caller)} says"</small>
          <span>{spoken(interview.company, reply)}</span>
        </p>
        if survey is not none or reply is not :unknown(_) {
          <button class="primary" on.click={record(reply)}>"Note that down"</button>
        }
      </blockquote>
      <h3>"Or try another answer"</h3>
    }
    match question.detail {
      :address => if survey is some(found) {
        <Addresses interview={interview} survey={found} on.pick={record(:address(value))}/>
      }
      :sender => <SenderField
        company={interview.company}
        on.pick={record(if value is :known(address) { :sender(address) } else { :stranger })}
      />
      :subject => <SubjectField on.pick={record(:subject(value))}/>
      :attachments => <div class="choices">
        for kind in Attachments.all {
          <button on.click={record(:attachments(kind))}>{kind.label}</button>
        }
      </div>
    }

    // With too many scenarios there's no survey, and no going on without the subject.
    if survey is not none {
      <footer>
        <button on.click={record(:unknown(question.detail))}>"Don’t know"</button>
        <small>{if_unknown(interview, question)}</small>
      </footer>
    }
  </section>
}

view Addresses(interview: Interview, survey: Survey, on.pick: Address) {
  company = interview.company
  others = other_groups(company, survey)

  // If the message has been sought wherever the caller's own addresses lead, it isn't one of those.
  if not survey.remaining.is_empty() {
    <div class="choices">
      for address in survey.ways {
        <button on.click={on.pick(address)}>{short(company, address)}</button>
      }
    </div>
  }
  if not others.is_empty() {
    <div class="choices others">
      <small>"Groups that {who(company, interview.caller)} isn’t in:"</small>
      for address in others {
        <button class="small" on.click={on.pick(address)}>{short(company, address)}</button>
      }
    </div>
  }
}

view SenderField(company: Company, on.pick: Sender) {
  var typed = ""
  live matches = senders_matching(company, @typed.trim())

  <Combobox
    aria-label="Sender"
    placeholder="Pick or type a name"
    text={@typed}
    options={@matches}
    mode={:auto_highlight}
    no_options="Nobody by that name. Try “Anyone else outside”."
    on.input={@typed = value}
    on.pick={on.pick(value)}
  >
    view row(sender) {
      <span>{sender_name(company, sender)}</span>
      <small class="muted">
        if sender is :known(address) {
          {short(company, address)}
        } else {
          "at a domain that no rule names"
        }
      </small>
    }
  </Combobox>
}

fn senders_matching(company: Company, typed: Str) -> List<Sender> {
  var found = company.senders()
    .filter(sender => text_search.contains("{company.name_of(sender)} {sender}", typed))
    .map(sender => Sender.known(sender))
  if text_search.contains(sender_name(company, :stranger), typed) {
    found.insert(
      found.count(it => it is :known(address) and not company.is_inside(address)),
      :stranger,
    )
  }

  found
}

view SubjectField(on.pick: Text) {
  var typed = ""

  <form class="subject" on.submit={if not @typed.is_blank() { on.pick(unicode.trim(@typed)) }}>
    <input
      aria-label="Subject"
      placeholder="The whole subject line"
      autocomplete="off"
      value={edit @typed}
    />
    <button disabled={@typed.is_blank()}>"Use this subject"</button>
    <button type="button" class="ghost" on.click={on.pick("")}>"It had none"</button>
  </form>
}
