// Subject lines, and the phrases that rules look for in them.
import unicode

// Text whose case has been folded by `phrase_of`.
pub type Phrase = Text

pub fn phrase_of(typed: Str) -> Phrase { unicode.fold_simple(typed) }

// A real subject is one piece: its whole line. Where nobody remembers it, a message that stands in
// for the real one has no line, and a piece for each phrase that it's supposed to contain.
pub data Subject { line: Text = "", pieces: List<Phrase> = [] }

pub fn Subject.new(line: Str) -> Subject { Subject { line, pieces: [phrase_of(line)] } }

// As in most mail programs, a phrase may be part of a longer word.
pub fn Subject.has(self, phrase: Str) -> Bool { @pieces.any(piece => piece.contains(phrase)) }

// A phrase contains itself, and a text that contains a phrase contains each part of it.
pub proof fn phrases_nest() {
  claim every phrase: Phrase { phrase.contains(phrase) } by { contains_itself(phrase) }
  claim every text: Phrase {
    every phrase: Phrase {
      every part: Phrase {
        if text.contains(phrase) and phrase.contains(part) { text.contains(part) }
      }
    }
  } by {
    contains_its_parts(text, phrase, part)
  }
}

proof fn contains_itself(text: Str) {
  claim text.contains(text)

  prove appears_at(text, text, 0)
}

proof fn contains_its_parts(text: Str, phrase: Str, part: Str) {
  require text.contains(phrase) and phrase.contains(part)
  claim text.contains(part)

  prove every outer in 0..=text.size {
    every inner in 0..=phrase.size {
      if appears_at(text, phrase, outer) and appears_at(phrase, part, inner) {
        appears_at(text, part, outer + inner)
      }
    }
  }
}
