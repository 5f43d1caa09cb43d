// The words of the questions and answers.
import ../mail/company { Company }
import ../mail/delivery { Place, lands_in }
import ../mail/junk { Party }
import ../mail/rules { last_word }
import ../mail/message { Address, Detail }
import ../trace/cases { Case }
import ../trace/interview { Answer, Interview }
import ../trace/questions { Question }
import ./names {
  entry_name, filter_rule_name, listed, noun, rule_name, sender_name, short, who, whose,
}

pub table prompt(detail: Detail) -> Str {
  :address     => "Which address was it sent to?"
  :sender      => "Who sent it?"
  :subject     => "What was the subject?"
  :attachments => "Did it have attachments?"
}

// How a detail is offered, when it isn't asked.
pub table invitation(detail: Detail) -> Str {
  :address     => "Know where it was sent?"
  :sender      => "Know who sent it?"
  :subject     => "Know more of the subject?"
  :attachments => "Know whether it had attachments?"
}

pub fn why(interview: Interview, question: Question) -> Text {
  (company, caller) = (interview.company, interview.caller)
  match question.reason {
    :rule(id) => "{rule_name(company, id)}, depends on the {noun(question.detail)}."
    :filter_rule(position) if question.detail == :sender => "{filter_rule_name(company, position)}, depends on the sender. The filter sees only mail from outside."
    :filter_rule(position) =>
      "{filter_rule_name(company, position)}, depends on the {noun(question.detail)}."
    :entry(mailbox, party) => "It matters whether it’s from {entry_name(company, mailbox, party)}."
    :closed_group(group) =>
      "The group {short(company, group)} takes mail only from inside the company."
    :detour(address) if address == caller =>
      "Mail to some of these addresses can’t get to {who(company, caller)}."
    :detour(address) if company.group(address) is not none => "Only some mail for {who(company, caller)} comes by way of {short(company, address)}, which refuses outsiders."
    :detour(address) => "Only some mail for {who(company, caller)} goes through {whose(company, address)} mailbox, which has settings of its own."
    :nowhere_else => "It isn’t anywhere that mail for {who(company, caller)} could land. Perhaps it went to a group that {who(company, caller)} isn’t in."
    :too_many_cases if interview.subject is some(:words(_)) => "Even with those words, there are too many cases to list. Give more of the subject, or all of it."
    :too_many_cases =>
      "The rules look for so many phrases that there are too many cases to list without it."
  }
}

pub fn if_unknown(interview: Interview, question: Question) -> Text {
  if question.reason == :nowhere_else { return "That ends the search." }
  if question.detail != :address { return "Every possibility stays open." }
  "Every way to {who(interview.company, interview.caller)} stays open."
}

// An answer as the notes have it.
pub fn noted(interview: Interview, detail: Detail) -> Text {
  // A few words are never passed off as the whole subject.
  claim if detail == :subject and interview.subject is some(:words(words)) {
    result == "Includes “{words}”"
  }

  known: Text? = match detail {
    :address => interview.address.map(address => short(interview.company, address))
    :sender => interview.sender.map(sender => sender_name(interview.company, sender))
    :subject => interview.subject.map(wording => match wording {
      :whole(subject) if subject.line.is_empty() => "No subject"
      :whole(subject) => "“{subject.line}”"
      :words(words) => "Includes “{words}”"
    })
    :attachments => interview.attachments.map(kind => Text(kind.label))
  }

  known else "Not known"
}

// Reminds the technician what to look for.
pub fn wanted(interview: Interview) -> Text {
  claim if interview.subject is some(:words(words)) {
    result.ends_with(" Its subject includes “{words}”.")
  }

  var text = "Is it here?"
  if interview.sender is not none { text.add(" It’s from {noted(interview, :sender)}.") }
  match interview.subject {
    some(:whole(subject)) if not subject.line.is_empty() =>
      text.add(" Its subject is “{subject.line}”.")
    some(:words(words)) => text.add(" Its subject includes “{words}”.")
    else => {}
  }

  text
}

// An answer as a caller would say it.
pub fn spoken(company: Company, answer: Answer) -> Text {
  match answer {
    :address(address) => "It was sent to {short(company, address)}, I’m told."
    :sender(sender) => "It was from {company.name_of(sender)}."
    :stranger => "It was from someone outside."
    :subject(line) => "They say the subject was “{line}”."
    :words(words) => "They say the subject had “{words}” in it."
    :attachments(:nothing) => "No, there was nothing attached."
    :attachments(:small) => "Yes, but only something small."
    :attachments(:large) => "Yes, and it was huge. Well over 10 MB."
    :unknown(:address) => "One of ours, I suppose. I didn’t ask which."
    :unknown(:sender) => "I never caught the name."
    :unknown(:subject) => "How would I know? I never got it."
    :unknown(:attachments) => "It might have. I really couldn’t say."
  }
}

// What put a message where it is. `rule` is none if it was left in the Inbox.
type Decider = inbox_rule(mailbox: Address, rule: Size?) | filter_rule(Size) | blocked(Party)

// Names the settings that could have put the message in this place.
pub fn how_it_gets_there(company: Company, cases: [Case], place: Place) -> Text {
  deciders =
    cases.filter(case => lands_in(case.visits, place)).map(case => decider_in(company, case, place))
  ways = Set.of(deciders).keys().map(decider => match decider {
    :inbox_rule(mailbox, some(at)) => "by “{company.known_mailbox(mailbox).rules[at].name}”"
    :inbox_rule(_, none) => "by default"
    :filter_rule(at) => "by the filter rule “{company.filter[at].name}”"
    :blocked(party) => "by the blocked {party.text()}"
  })

  "Put there {listed(ways, "or")}"
}

fn decider_in(company: Company, case: Case, place: Place) -> Decider {
  visit = case.visits.first_where(it => it.address == place.mailbox)
    else return :filter_rule(case.catcher else panic("only the filter quarantines a message"))
  match visit.judgment.junk {
    some(:blocked(party)) => :blocked(party)
    some(:marked(at)) => :filter_rule(at)
    none => :inbox_rule(
      visit.address,
      last_word(company.known_mailbox(visit.address).rules, visit.verdicts),
    )
  }
}
