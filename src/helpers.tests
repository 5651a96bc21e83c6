import ./alignment { Alignment, Group, Span }
import ./document { Document }
import ./language { Language }
import ./review { Review }

pub fn document_in(tag: Str, text: Str) -> Document {
  Document("{tag}.txt", Language.find(tag) else panic("unknown language"), text)
}

pub fn one_to_one(original: Size, translation: Size) -> Group {
  Group {
    original: Span { start: original, end: original + 1 },
    translation: Span { start: translation, end: translation + 1 },
  }
}

pub fn alignment_of(shapes: [(Size, Size)]) -> Alignment {
  var built = Alignment.new()
  for (original, translation) in shapes { built.add_group(original, translation) }
  built
}

const english_sample: Str = embed "../samples/flood.en.txt"
const german_sample: Str = embed "../samples/flood.de.txt"
const french_sample: Str = embed "../samples/flood.fr.txt"

pub fn english() -> Document { document_in("en", english_sample) }
pub fn german() -> Document { document_in("de", german_sample) }
pub fn french() -> Document { document_in("fr", french_sample) }
pub fn sample_review() -> Review { Review(english(), [german(), french()]) }
