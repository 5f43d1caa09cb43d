// Subject lines, and the phrases that rules look for in them.
import unicode

// Text whose case has been folded by `phrase_of`.
pub type Phrase = Text

pub fn phrase_of(typed: Str) -> Phrase { unicode.fold_simple(typed) }

// A real subject is one piece: its whole line. Where nobody remembers it, a message that stands in
// for the real one has no line, and a piece for each phrase that it's supposed to contain.
pub data Subject { line: Text = "", pieces: List<Phrase> = [] }

pub fn Subject.new(line: Str) -> Subject { Subject { line, pieces: [phrase_of(line)] } }

// As in most mail programs, a phrase may be part of a longer word.
pub fn Subject.has(self, phrase: Str) -> Bool { @pieces.any(piece => piece.contains(phrase)) }

// What a caller can tell of a subject: all of it, or one unbroken piece as it was typed.
pub type Wording = whole(Subject) | words(Text)

// Words say nothing about the rest of the subject.
pub spec fn Wording.fits(self, subject: Subject) -> Bool {
  match self {
    :whole(whole) => subject == whole
    :words(words) => subject.pieces.any(piece => piece.bytes.contains(unicode.folded(words)))
  }
}

// The least that a subject with this wording could have in it.
pub fn Wording.least(self) -> Subject {
  match self {
    :whole(whole) => whole
    :words(words) => Subject { pieces: [phrase_of(words)] }
  }
}
