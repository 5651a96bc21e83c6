// Aligns a translation with its original, by sentence lengths, paragraph breaks and shared cues.
import unicode
import ./alignment { Alignment, Group, Span }
import ./corridor { Corridor, Point }
import ./cues { Cues }
import ./document { Sentence }
import ./search

// Added to every length, so that a few letters don't make two short headings look unalike.
const length_padding = 8.0

// How far the logarithm of the ratio of two unrelated sentences' lengths typically is from 0.
const unrelated_spread = 0.7

const shared_break_cost = -0.7
const unshared_break_cost = 1.2
const swallowed_break_cost = 2.5

pub fn align(original: [Sentence], translation: [Sentence]) -> Alignment {
  claim result.original_count == original.size and result.translation_count == translation.size

  evidence = Evidence {
    original: Outline(original),
    translation: Outline(translation),
    cues: Cues(original, translation),
  }

  // The ratio of the whole texts is misled by a long omission, and that of their average sentences
  // by a translator who splits many. If they disagree, each gets a try.
  by_total = evidence.translation.total() / evidence.original.total()
  by_average = by_total * F64(original.size + 1) / F64(translation.size + 1)
  (first, first_cost) = evidence.fit(by_average)
  if are_close(by_total, by_average) { return first }

  (second, second_cost) = evidence.fit(by_total)
  if second_cost < first_cost { second } else { first }
}

fn are_close(ratio: F64, other: F64) -> Bool { (ratio / other).ln().abs() < 0.05 }

// The length of each sentence of a text, and whether a paragraph starts there. Lengths are in
// columns, so that a Chinese character counts for more than a letter.
type Outline { lengths: List<F64>, breaks: List<Bool> }

fn Outline.new(sentences: [Sentence]) -> Outline {
  Outline {
    lengths: sentences.map(sentence => F64(unicode.display_width(sentence.text))),
    breaks: sentences.map(sentence => sentence.starts_paragraph),
  }
}

fn Outline.total(self) -> F64 { @lengths.sum() + length_padding }
fn Outline.length(self, span: Span) -> F64 { @lengths[span.start..span.end].sum() }

fn Outline.breaks_inside(self, span: Span) -> Int {
  @breaks[span.start + 1..span.end].count(is_break => is_break)
}

type Evidence { original: Outline, translation: Outline, cues: Cues }

// Searches with a guess at how much longer the translation runs, and once more if the matches that
// it finds show that the guess was off.
fn Evidence.fit(self, guess: F64) -> (Alignment, F64) {
  (found, cost) = @search(guess)
  matches = found.groups.filter(group => not group.is_lone())
  ratio = (matches.sum(group => @translation.length(group.translation)) + length_padding)
    / (matches.sum(group => @original.length(group.original)) + length_padding)
  if are_close(ratio, guess) { (found, cost) } else { @search(ratio) }
}

fn Evidence.search(self, ratio: F64) -> (Alignment, F64) {
  end = Point { row: @original.lengths.size, column: @translation.lengths.size }
  search.cheapest(Corridor(end, @cues.landmarks), group => @cost(group, ratio))
}

// Negative if the two sides look more like a translation than like unrelated sentences.
fn Evidence.cost(self, group: Group, ratio: F64) -> F64 {
  @length_cost(group, ratio) + @break_cost(group) + @cues.cost(group)
}

// Takes the logarithm of the lengths' ratio to follow Student's t with 4 degrees of freedom. Its
// long tails keep a freely translated sentence with its partner.
fn Evidence.length_cost(self, group: Group, ratio: F64) -> F64 {
  expected = @original.length(group.original) + length_padding
  actual = @translation.length(group.translation) / ratio + length_padding
  spread = (0.005 + 2.0 / (expected + actual)).sqrt()
  misfit = (actual / expected).ln() / spread
  (spread / unrelated_spread).ln() + 2.5 * (1.0 + misfit * misfit / 4.0).ln()
}

fn Evidence.break_cost(self, group: Group) -> F64 {
  at_start = match (
    @original.breaks[group.original.start],
    @translation.breaks[group.translation.start],
  ) {
    (true, true) => shared_break_cost
    (false, false) => 0.0
    else => unshared_break_cost
  }

  swallowed =
    @original.breaks_inside(group.original) - @translation.breaks_inside(group.translation)
  at_start + swallowed_break_cost * F64(swallowed.abs())
}
