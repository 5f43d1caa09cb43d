// A message, and the tests that a rule can make of one.
import json { Json }
import unicode
import ./subject { Phrase, Subject }

// An email address, in lower case.
pub type Address = Text

// Reads an address as someone typed it. It needs one @, text on both sides, and no spaces.
pub fn parse_address(typed: Str) -> Address? {
  [word] = unicode.words(typed) else return none
  (name, some(domain)) = word.cut('@') else return none
  if name.is_empty() or domain.is_empty() or domain.has('@') { return none }
  unicode.fold_simple(word)
}

pub table Attachments | label: Str {
  nothing             | "No attachments"
  small               | "Attachments, up to 10 MB"
  large               | "Attachments, over 10 MB"
}

// `address` is the one that the sender wrote to. Groups and forwards don't change it.
pub data Message { sender: Address, address: Address, subject: Subject, attachments: Attachments }

// The four things that the interview may ask about.
pub type Detail = address | sender | subject | attachments

pub type Test =
  | from(Address)
  | from_domain(Text)
  | sent_to(Address)
  | subject_has(Phrase)
  | has_attachments
  | has_large_attachments

pub fn Test.detail(self) -> Detail {
  match self {
    :from(_) | :from_domain(_) => :sender
    :sent_to(_) => :address
    :subject_has(_) => :subject
    :has_attachments | :has_large_attachments => :attachments
  }
}

// It's a test of the sender, and mail from this one passes it.
pub fn Test.admits(self, sender: Address) -> Bool {
  match self {
    :from(address) => sender == address
    :from_domain(domain) => domain_of(sender) == domain
    else => false
  }
}

pub fn Message.passes(self, test: Test) -> Bool {
  match test {
    :from(_) | :from_domain(_) => test.admits(@sender)
    :sent_to(address) => @address == address
    :subject_has(phrase) => @subject.has(phrase)
    :has_attachments => @attachments != :nothing
    :has_large_attachments => @attachments == :large
  }
}

pub fn domain_of(address: Str) -> Str { address.cut('@').1 else "" }

pub Attachments is Json
pub Detail is Json
pub Test is Json
