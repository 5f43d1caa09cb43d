// What the caller has said, and where the technician has looked.
import json { Json }
import ../mail/company { Company }
import ../mail/delivery { Place }
import ../mail/message { Address, Attachments, Detail }
import ../mail/subject { Subject, Wording }

// A stranger is someone outside whose address nobody gave, at a domain that no setting names.
pub type Sender = known(Address) | stranger

pub type Answer =
  | address(Address)
  | sender(Address)
  | stranger
  | subject(Text)
  // Just a part of the subject.
  | words(Text)
  | attachments(Attachments)
  | unknown(Detail)

fn Answer.detail(self) -> Detail {
  match self {
    :address(_) => :address
    :sender(_) | :stranger => :sender
    :subject(_) | :words(_) => :subject
    :attachments(_) => :attachments
    :unknown(detail) => detail
  }
}

pub data Look { place: Place, is_there: Bool }

// A detail that's none is unknown, whether or not it has been asked about.
pub data Interview {
  company: Company,
  caller: Address,
  asked: List<Detail> = [],
  address: Address? = none,
  sender: Sender? = none,
  subject: Wording? = none,
  attachments: Attachments? = none,
  looks: List<Look> = [],
}

spec fn is_unknown(detail: Detail, interview: Interview) -> Bool {
  match detail {
    :address => interview.address is none
    :sender => interview.sender is none
    :subject => interview.subject is none
    :attachments => interview.attachments is none
  }
}

spec fn is_same_but_for(detail: Detail, now: Interview, was: Interview) -> Bool {
  (detail == :address or now.address == was.address)
    and (detail == :sender or now.sender == was.sender)
    and (detail == :subject or now.subject == was.subject)
    and (detail == :attachments or now.attachments == was.attachments)
    and (every other: Detail {
      other == detail or now.asked.has(other) == was.asked.has(other)
    })
    and now.looks == was.looks
    and now.caller == was.caller
    and identical(now.company, was.company)
}

pub fn Interview.answer(edit self, answer: Answer) {
  claim match answer {
    :address(address) => @address == address and is_same_but_for(:address, self, old self)
    :sender(sender) => @sender == Sender.known(sender) and is_same_but_for(:sender, self, old self)
    :stranger => @sender == Sender.stranger and is_same_but_for(:sender, self, old self)
    :subject(line) =>
      @subject == Wording.whole(Subject(line)) and is_same_but_for(:subject, self, old self)
    :words(words) => @subject == Wording.words(words) and is_same_but_for(:subject, self, old self)
    :attachments(kind) => @attachments == kind and is_same_but_for(:attachments, self, old self)
    :unknown(detail) => is_unknown(detail, self) and is_same_but_for(detail, self, old self)
  }

  // Even "Don't know" counts as an answer, so that the question isn't asked twice.
  claim @asked.has(answer.detail())

  @forget(answer.detail())
  @asked.push(answer.detail())
  match answer {
    :address(address) => @address = address
    :sender(sender) => @sender = :known(sender)
    :stranger => @sender = :stranger
    :subject(line) => @subject = :whole(Subject(line))
    :words(words) => @subject = :words(words)
    :attachments(attachments) => @attachments = attachments
    :unknown(_) => {}
  }
}

// Takes back one answer. The others, and the looks, are as true as they were.
pub fn Interview.forget(edit self, detail: Detail) {
  claim is_unknown(detail, self)
    and not @asked.has(detail)
    and is_same_but_for(detail, self, old self)

  @asked.retain(other => other != detail)
  match detail {
    :address => @address = none
    :sender => @sender = none
    :subject => @subject = none
    :attachments => @attachments = none
  }
}

// In the order that they were given.
pub fn Interview.answers(self) -> List<Answer> {
  @asked.map(detail => @answer_to(detail) else :unknown(detail))
}

fn Interview.answer_to(self, detail: Detail) -> Answer? {
  match detail {
    :address => :address(try @address)
    :sender => if (try @sender) is :known(address) { :sender(address) } else { :stranger }
    :subject => match try @subject {
      :whole(subject) => :subject(subject.line)
      :words(words) => :words(words)
    }
    :attachments => :attachments(try @attachments)
  }
}

pub fn Interview.look(edit self, place: Place, is_there: Bool) {
  claim identical(self, Interview { ..old self, looks: @looks })
  claim every look: Look {
    @looks.has(look)
      == if look.place == place { look.is_there == is_there } else { (old @looks).has(look) }
  }

  @forget_look(place)
  @looks.push(Look { place, is_there })
}

pub fn Interview.forget_look(edit self, place: Place) { @looks.retain(look => look.place != place) }

pub fn Interview.has_looked_in(self, place: Place) -> Bool {
  @looks.any(look => look.place == place)
}

pub fn Interview.has_found_it(self) -> Bool { @looks.any(look => look.is_there) }

// Quarantine is at no address.
pub fn Interview.has_found_it_at(self, addresses: [Address]) -> Bool {
  @looks.any(look => look.is_there and look.place.mailbox is some(owner) and addresses.has(owner))
}

pub fn Interview.is_fresh(self) -> Bool { @asked.is_empty() and @looks.is_empty() }

pub Answer is Json
pub Look is Json
