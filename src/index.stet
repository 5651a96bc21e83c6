// Describes a review's spots for a verdict, and finds them again.
import ./document { Document }
import ./figures { Figure }
import ./findings { Finding }
import ./repeats { Repeats }
import ./review { Review }
import ./spans { Span }
import ./spots { Spot }
import ./value { Value }
import ./verdicts { Landmark, Subject, key, wording }

// `keys` has an entry for each spot, and `wordings` for each sentence of the original.
pub type Index { keys: Repeats, wordings: Repeats }

pub fn Index.new(review: Review, found: [Spot]) -> Index {
  keys = found.map(spot => {
    translation = review.translations[spot.translation].document
    group = spot.sentences() else panic("a stray can't be indexed")
    key(
      language_of(translation),
      joined(review.original, group.original),
      joined(translation, group.translation),
    )
  })

  Index {
    keys: Repeats(keys),
    wordings: Repeats(review.original.sentences.map(sentence => wording(sentence.text))),
  }
}

pub fn language_of(document: Document) -> Text { document.language.tag.lower_ascii() }

fn joined(document: Document, span: Span) -> Text {
  document.sentences[span.start..span.end].map(sentence => sentence.text[..]).join(" ")
}

pub fn Index.subject(self, review: Review, spot: Spot, at: Size) -> Subject {
  translation = review.translations[spot.translation].document
  match spot.content {
    :sentences(group) => Subject {
      language: language_of(translation),
      original: joined(review.original, group.original),
      translation: joined(translation, group.translation),
      occurrence: @keys.occurrence(at),
      start: if group.original.is_empty() { none } else { @landmark(group.original.start) },
    }
    :stray(saved) => saved.value
  }
}

// Returns the position among `found` of the spot that's still this subject. They're the spots that
// the index was made from, and so have no stray.
pub fn Index.find_spot(self, review: Review, found: [Spot], subject: Subject) -> Size? {
  // It has the same language and words, and is the same one of as many identical spots.
  claim if result is some(at) and found[at].content is :sentences(group) {
    translation = review.translations[found[at].translation].document
    subject.language == language_of(translation)
      and wording(subject.original) == wording(joined(review.original, group.original))
      and wording(subject.translation) == wording(joined(translation, group.translation))
      and subject.occurrence.count == @keys.texts.count(each => each == @keys.texts[at])
      and subject.occurrence.number == @keys.texts[..at].count(each => each == @keys.texts[at])
  }

  // If its first sentence is or was repeated, it's a copy with the neighbors that she saw.
  claim if result is some(at)
      and subject.start is some(judged)
      and found[at].content is :sentences(group)
      and not group.original.is_empty() {
    (texts, first) = (@wordings.texts, group.original.start)
    if judged.occurrence.count > 1 or texts.count(each => each == texts[first]) > 1 {
      judged.before == (texts.get(first - 1) else "")
        and judged.after == (texts.get(first + 1) else "")
    }
  }

  twins = @keys.positions_of(key(subject.language, subject.original, subject.translation))
  at = try twins.get(subject.occurrence.number)
  if subject.is_same_spot(@subject(review, found[at], at)) { at } else { none }
}

pub fn Index.landmark(self, sentence: Size) -> Landmark {
  Landmark {
    text: @wordings.texts[sentence],
    occurrence: @wordings.occurrence(sentence),
    before: @wording_at(sentence - 1),
    after: @wording_at(sentence + 1),
  }
}

// Returns the sentence of the original, if it's still there. If copies of it have come or gone, the
// best guess is the one with the same neighbors.
pub fn Index.find_sentence(self, sought: Landmark) -> Size? {
  copies = @wordings.positions_of(sought.text)
  if copies.size == sought.occurrence.count { return copies.get(sought.occurrence.number) }

  copies.min_by(at => {
    new_neighbors =
      Int(@wording_at(at - 1) != sought.before) + Int(@wording_at(at + 1) != sought.after)
    (new_neighbors, (copies.partition_point(other => other < at) - sought.occurrence.number).abs())
  })
}

fn Index.wording_at(self, sentence: Int) -> Str { @wordings.texts.get(sentence) else "" }

// What tells one finding from another in the same sentences. A note won't do, since it follows the
// spacing and the declared notation. These are saved, so a change to them reopens every "fine".
pub fn fingerprints(found: [Finding]) -> List<Text> {
  found.flat_map(finding => match finding.problem {
    :omitted => ["omitted"]
    :added => ["added"]
    :weak(doubt) => ["weak {doubt.name}"]
    :figures(mismatches) => mismatches.map(each => {
      column = if each.cell is some(cell) { "column {cell + 1}" } else { "figures" }
      "{column} {values(each.difference.original)} / {values(each.difference.translation)}"
    })
  })
}

fn values(found: [Figure]) -> Text {
  texts = found.map(figure => match figure.reading {
    :number(value) => exact(value)
    :compound(parts, _) => parts.map(exact).join(":")
  })

  texts.join(" ")
}

fn exact(value: Value) -> Text {
  digits = value.digits.map(digit => "{digit}").join("")
  "{if value.is_negative { "-" } else { "" }}{digits}e{value.exponent}"
}
