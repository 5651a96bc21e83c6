// Aligns a translation with its original, by sentence lengths, paragraph breaks and shared cues.
import unicode
import ./alignment { Alignment, Group }
import ./corridor { Corridor, Point }
import ./cues { Cues }
import ./document { Sentence }
import ./search
import ./spans { Span }

// Added to every length, so that a few letters don't make two short headings look unalike.
const length_padding = 8.0

// How far the logarithm of the ratio of two unrelated sentences' lengths typically is from 0.
const unrelated_spread = 0.7

const shared_break_cost = -0.7
const unshared_break_cost = 1.2
const swallowed_break_cost = 2.5

// Why a match is weak.
pub table Doubt    | reason: Str {
  loose_sentence   | "one of these sentences may have no partner"
  lengths_differ   | "the lengths are far apart"
  lengths_drift    | "the lengths here and just after are far apart"
  little_in_common | "the two have little in common"
}

// A match is weak if its lengths are more than this many typical spreads apart.
const max_misfit = 2.5

// It's also weak if it costs more than this.
const max_sound_cost = 1.5

// And it's weak if it would cost less than this much more without its first or last sentence.
const min_join_gain = 1.2

// `doubts` has an entry for each group.
pub data Aligned { alignment: Alignment, doubts: List<Doubt?> }

pub fn align(original: [Sentence], translation: [Sentence]) -> Aligned {
  claim result.alignment.original_count == original.size
  claim result.alignment.translation_count == translation.size

  evidence = Evidence {
    original: Outline(original),
    translation: Outline(translation),
    cues: Cues(original, translation),
  }

  fit = evidence.best_fit()
  found = evidence.paired_off(fit)
  doubts = List.filled_by(found.groups.size, at => evidence.doubt(found.groups, at, fit.ratio))
  Aligned { alignment: found, doubts }
}

fn are_close(ratio: F64, other: F64) -> Bool { (ratio / other).ln().abs() < 0.05 }

// The length of each sentence of a text, and whether a paragraph starts there. Lengths are in
// columns, so that a Chinese character counts for more than a letter.
type Outline { lengths: List<F64>, breaks: List<Bool> }

fn Outline.new(sentences: [Sentence]) -> Outline {
  Outline {
    lengths: sentences.map(sentence => F64(unicode.display_width(sentence.text))),
    breaks: sentences.map(sentence => sentence.starts_paragraph),
  }
}

fn Outline.total(self) -> F64 { @lengths.sum() + length_padding }
fn Outline.length(self, span: Span) -> F64 { @lengths[span.start..span.end].sum() }

fn Outline.breaks_inside(self, span: Span) -> Int {
  @breaks[span.start + 1..span.end].count(is_break => is_break)
}

type Evidence { original: Outline, translation: Outline, cues: Cues }

// The cheapest alignment if the translation runs `ratio` times as long as the original.
data Fit { ratio: F64, alignment: Alignment, cost: F64 }

// The ratio of the whole texts is misled by a long omission, and that of their average sentences by
// a translator who splits many. If they disagree, each gets a try.
fn Evidence.best_fit(self) -> Fit {
  by_total = @translation.total() / @original.total()
  by_average = by_total * F64(@original.lengths.size + 1) / F64(@translation.lengths.size + 1)
  first = @refined_fit(by_total)
  if are_close(by_total, by_average) { return first }

  second = @refined_fit(by_average)
  if second.cost < first.cost { second } else { first }
}

// Searches a second time if the matches show that the guess at the ratio was off.
fn Evidence.refined_fit(self, guess: F64) -> Fit {
  first = @fit(guess)
  matches = first.alignment.groups.filter(group => not group.is_lone())
  ratio = (matches.sum(group => @translation.length(group.translation)) + length_padding)
    / (matches.sum(group => @original.length(group.original)) + length_padding)
  if are_close(ratio, guess) { first } else { @fit(ratio) }
}

fn Evidence.fit(self, ratio: F64) -> Fit {
  end = Point { row: @original.lengths.size, column: @translation.lengths.size }
  (found, cost) = search.cheapest(
    Corridor(end, @cues.anchors),
    group => @cost(group, ratio),
    point => @seam_cost(point),
  )
  Fit { ratio, alignment: found, cost }
}

// The search joins two sentences on each side if their figures have changed places, which would
// hide just that mistake. This parts them again wherever they're two matches in every other way.
fn Evidence.paired_off(self, fit: Fit) -> Alignment {
  claim result.original_count == fit.alignment.original_count
  claim result.translation_count == fit.alignment.translation_count

  var parted = Alignment.new()
  for at, group in fit.alignment.groups {
    invariant parted.original_count == alignment.original_before(fit.alignment.groups, at)
    invariant parted.translation_count == alignment.translation_before(fit.alignment.groups, at)

    if @is_two_matches(group, fit.ratio) {
      parted.add_group(1, 1)
      parted.add_group(1, 1)
    } else {
      parted.add_group(group.original.size(), group.translation.size())
    }
  }

  parted
}

fn Evidence.is_two_matches(self, group: Group, ratio: F64) -> Bool {
  (original, translation) = (group.original, group.translation)
  if original.size() != 2 or translation.size() != 2 { return false }

  (row, column) = (original.start + 1, translation.start + 1)
  if @original.breaks[row] and @translation.breaks[column] { return true }

  halves = [
    Group {
      original: Span { ..original, end: row },
      translation: Span { ..translation, end: column },
    },
    Group {
      original: Span { ..original, start: row },
      translation: Span { ..translation, start: column },
    },
  ]
  not halves.any(half => @lengths_differ(half, ratio))
}

fn Evidence.doubt(self, groups: [Group], at: Size, ratio: F64) -> Doubt? {
  group = groups[at]
  if group.is_lone() { return none }

  // A join is likelier than an omission, so the search takes in a short sentence unless something
  // speaks against it. If little speaks for it either, the reviser should know.
  cost = @cost(group, ratio)
  smaller = without_an_end(group.original).map(original => Group { ..group, original })
    + without_an_end(group.translation).map(translation => Group { ..group, translation })
  if smaller.any(part => @cost(part, ratio) < cost + min_join_gain) { return :loose_sentence }

  if @lengths_differ(group, ratio) { return :lengths_differ }

  // What's missing may have been shared between two matches, so that each looks good enough alone.
  if groups.get(at + 1) is some(other)
      and not other.is_lone()
      and not @lengths_differ(other, ratio) {
    both = Group {
      original: Span { ..group.original, end: other.original.end },
      translation: Span { ..group.translation, end: other.translation.end },
    }

    if @lengths_differ(both, ratio) { return :lengths_drift }
  }

  if cost + @seam_before(groups, at) > max_sound_cost { :little_in_common } else { none }
}

// What the search paid for the seam before the match at `at`.
fn Evidence.seam_before(self, groups: [Group], at: Size) -> F64 {
  first = (groups[..at].find_last_where(group => not group.is_lone()) else -1) + 1
  var lowest = F64.infinity()
  for group in groups[first..at + 1] {
    lowest =
      min(lowest, @seam_cost(Point { row: group.original.start, column: group.translation.start }))
  }

  lowest
}

fn Evidence.lengths_differ(self, group: Group, ratio: F64) -> Bool {
  @misfit(group, ratio).0.abs() > max_misfit
}

fn without_an_end(span: Span) -> List<Span> {
  if span.size() < 2 { return [] }
  [Span { ..span, start: span.start + 1 }, Span { ..span, end: span.end - 1 }]
}

// Negative if the two sides look more like a translation than like unrelated sentences.
fn Evidence.cost(self, group: Group, ratio: F64) -> F64 {
  @length_cost(group, ratio) + @break_cost(group) + @cues.cost(group)
}

// Takes the logarithm of the lengths' ratio to follow Student's t with 4 degrees of freedom. Its
// long tails keep a freely translated sentence with its partner.
fn Evidence.length_cost(self, group: Group, ratio: F64) -> F64 {
  (misfit, spread) = @misfit(group, ratio)
  (spread / unrelated_spread).ln() + 2.5 * (1.0 + misfit * misfit / 4.0).ln()
}

// Returns how many spreads apart the lengths are, and that spread, which is wider for short texts.
fn Evidence.misfit(self, group: Group, ratio: F64) -> (F64, F64) {
  expected = @original.length(group.original) + length_padding
  actual = @translation.length(group.translation) / ratio + length_padding
  spread = (0.005 + 2.0 / (expected + actual)).sqrt()
  ((actual / expected).ln() / spread, spread)
}

// Whether the two texts agree that a paragraph starts at this point.
fn Evidence.seam_cost(self, point: Point) -> F64 {
  match (@original.breaks[point.row], @translation.breaks[point.column]) {
    (true, true) => shared_break_cost
    (false, false) => 0.0
    else => unshared_break_cost
  }
}

fn Evidence.break_cost(self, group: Group) -> F64 {
  swallowed =
    @original.breaks_inside(group.original) - @translation.breaks_inside(group.translation)
  swallowed_break_cost * F64(swallowed.abs())
}
