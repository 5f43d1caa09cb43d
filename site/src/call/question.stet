// The card that asks one question, and the offers to take an answer unasked.
import icons { Icon }
import text_search
import unicode
import widgets/combobox { Combobox }
import ../desk { Line }
import ../mail/company { Company, ways_to }
import ../mail/message { Address, Attachments, Detail, parse_address }
import ../trace/interview { Answer, Interview, Sender }
import ../trace/questions { Question }
import ../trace/survey { Survey }
import ../words/asking { if_unknown, invitation, prompt, spoken, why }
import ../words/names { address_advice, noun, sender_name, senders_matching, short, who }

pub view QuestionCard(line: Line, interview: Interview, question: Question, survey: Survey?) {
  fn record(answer: Answer) { desk.update(line, it => it.answer(answer)) }

  <section class="step">
    <h2 id="step" tabindex="-1" autofocus>{prompt(question.detail)}</h2>
    <p class="why"><Icon name={icons.split}/><span>{why(interview, question)}</span></p>
    if line.ticket is some(ticket) {
      reply = ticket.reply(question.detail)
      <Reply
        interview={interview}
        reply={reply}
        can_note={survey is not none or reply is not :unknown(_)}
        on.note={record(reply)}
      />
    }
    <AnswerField interview={interview} detail={question.detail} on.pick={record(value)}/>

    // With too many cases there's no survey, and no going on without the subject.
    if survey is not none {
      <footer>
        <button on.click={record(:unknown(question.detail))}>"Don’t know"</button>
        <small>{if_unknown(interview, question)}</small>
      </footer>
    }
  </section>
}

// It isn't a question, so it sits below the step, and the call goes on without it.
pub view AddressOffer(line: Line, interview: Interview) {
  var is_open = false

  fn record(answer: Answer) {
    @is_open = false
    desk.update(line, it => it.answer(answer))
    Window.focus("step")
  }

  <section class="offer" aria-label="The address">
    <header>
      <span class="muted">{invitation(:address)}</span>
      <button class="small" aria-expanded={@is_open} on.click={@is_open = not @is_open}>
        <Icon name={icons.at_sign}/>"Give the address"
      </button>
    </header>
    if @is_open {
      if line.ticket?.reply(:address) is some(reply) {
        <Reply interview={interview} reply={reply} can_note on.note={record(reply)}/>
      }
      <Addresses interview={interview} on.pick={record(:address(value))}/>
    }
  </section>
}

// A look may have settled every setting that reads a detail, so that it isn't asked again. An
// answer that was taken back can still be replaced here.
pub view AnswerOffer(line: Line, interview: Interview, detail: Detail) {
  fn record(answer: Answer) {
    desk.update(line, it => it.answer(answer))
    Window.focus("step")
  }

  <section class="offer" aria-label="The {noun(detail)}">
    <span class="muted">"{invitation(detail)} The call can go on without it."</span>
    if line.ticket?.reply(detail) is some(reply) {
      <Reply interview={interview} reply={reply} can_note on.note={record(reply)}/>
    }
    <AnswerField interview={interview} detail={detail} takes_focus on.pick={record(value)}/>
  </section>
}

view AnswerField(interview: Interview, detail: Detail, takes_focus: Bool = false, on.pick: Answer) {
  match detail {
    :address => <Addresses interview={interview} on.pick={on.pick(:address(value))}/>
    :sender => <SenderField
      company={interview.company}
      takes_focus={takes_focus}
      on.pick={on.pick(if value is :known(address) { :sender(address) } else { :stranger })}
    />
    :subject => <SubjectField takes_focus={takes_focus} on.pick={on.pick(value)}/>
    :attachments => <div class="choices">
      for at, kind in Attachments.all key kind {
        <button autofocus={takes_focus and at == 0} on.click={on.pick(:attachments(kind))}>
          {kind.label}
        </button>
      }
    </div>
  }
}

view Reply(interview: Interview, reply: Answer, can_note: Bool, on.note) {
  <blockquote class="reply">
    <p>
      <small>"{who(interview.company, interview.caller)} says"</small>
      <span>{spoken(interview.company, reply)}</span>
    </p>
    if can_note {
      <button class="primary" on.click={on.note()}>"Note that down"</button>
    }
  </blockquote>
  <h3>"Or try another answer"</h3>
}

// Those that lead to the caller come first.
view Addresses(interview: Interview, on.pick: Address) {
  company = interview.company
  ways = ways_to(company, interview.caller)
  kinds: List<(Text, List<Address>)> = [
    ("Groups that {who(company, interview.caller)} isn’t in:", company.groups()),
    ("Other mailboxes:", company.mailboxes()),
  ]

  <div class="addresses">
    <div class="choices">
      for address in ways {
        <button on.click={on.pick(address)}>{short(company, address)}</button>
      }
    </div>
    for (title, all) in kinds key title {
      others = all.filter(address => not ways.has(address))
      if others.is_empty() { continue }
      <div class="choices others">
        <small>{title}</small>
        for address in others {
          <button class="small" on.click={on.pick(address)}>{short(company, address)}</button>
        }
      </div>
    }
  </div>
}

// Enter picks the first name that matches. But text with an @ is meant as it's typed, even if it's
// part of a listed address.
view SenderField(company: Company, takes_focus: Bool, on.pick: Sender) {
  var typed = ""
  var is_refused = false

  fn submit() {
    if company.parse_sender(@typed) is some(address) {
      on.pick(:known(address))
    } else {
      @is_refused = true
    }
  }

  <form class="sender" on.submit={submit()}>
    <Combobox
      aria-label="Sender"
      placeholder="Pick a name, or type any address"
      autofocus={takes_focus}
      text={@typed}
      options={if @is_refused { [] } else { sender_options(company, @typed) }}
      mode={if @typed.has('@') { :suggest } else { :auto_highlight }}
      no_options={if @is_refused { "" } else { "Nobody by that name. Type their whole address." }}
      on.input={
        @typed = value
        @is_refused = false
      }
      on.pick={on.pick(value)}
    >
      view row(sender) {
        <span>{sender_name(company, sender)}</span>
        <small class="muted">
          match sender {
            :known(address) if company.senders().has(address) => "{short(company, address)}"
            :known(_) => "not listed"
            :stranger => "at a domain that no rule names"
          }
        </small>
      }
    </Combobox>
    if @is_refused { <p class="alert danger" role="alert">{address_advice}</p> }
  </form>
}

fn sender_options(company: Company, typed: Str) -> List<Sender> {
  var addresses = senders_matching(company, typed)
  if parse_address(typed) is some(address) { addresses = Set.of([address] + addresses).keys() }

  var options = addresses.map(address => Sender.known(address))
  if text_search.contains(sender_name(company, :stranger), typed.trim()) {
    options.insert(addresses.count(address => not company.is_inside(address)), :stranger)
  }

  options
}

view SubjectField(takes_focus: Bool, on.pick: Answer) {
  var typed = ""

  <form
    class="subject"
    on.submit={if not @typed.is_blank() { on.pick(:subject(unicode.trim(@typed))) }}
  >
    <input
      aria-label="Subject"
      placeholder="The subject, or part of it"
      autocomplete="off"
      autofocus={takes_focus}
      value={edit @typed}
    />
    <button disabled={@typed.is_blank()}>"Use this subject"</button>
    <button
      type="button"
      disabled={@typed.is_blank()}
      on.click={on.pick(:words(unicode.trim(@typed)))}
    >
      "It had these words"
    </button>
    <button type="button" class="ghost" on.click={on.pick(:subject(""))}>"It had none"</button>
  </form>
}
