// What one pane shows of one passage, as wrapped rows: its text, and a note for each finding.
import extra/tui { Run, Style, StyledRange }
import ./board { Board }
import ./columns { Mismatch }
import ./compare { Difference }
import ./document { Document, Sentence }
import ./figures { Figure }
import ./findings { Finding }
import ./marks { Mark, mark }
import ./notation { Notation }
import ./review { Review }
import ./spans { Span }
import ./spots { Spot }
import ./value { Value }
import ./verdicts { Verdict }

pub const muted = Style { dim: true }

const quoted_columns = 24

// `spot` is the position on the board of the spot that a translation's row belongs to.
pub data Row { runs: List<Run>, is_note: Bool = false, spot: Size? = none }

type Side = original | translation

// With no sentences there's still a row, so that the pane has something to light.
const no_text: List<Run> = [Run { text: "—" }]

pub fn of_original(review: Review, passage: Size, width: Size) -> List<Row> {
  found = review.translations.flat_map(translation => translation.findings[passage])
  span = review.passages[passage].original
  if span.is_empty() { return [Row { runs: no_text }] }
  wrapped(review.original.sentences, span, :original, found, width).map(runs => Row { runs })
}

pub fn of_translation(board: Board, translation: Size, passage: Size, width: Size) -> List<Row> {
  document = board.review.translations[translation].document
  span = board.review.passages[passage].shares[translation].sentences
  here = board.spots_in(passage, translation)
  var rows = List<Row>(), notes = List<Row>()
  if span.is_empty() { rows.push(Row { runs: no_text, spot: here.first() }) }

  for at in here {
    spot = board.spots[at]
    found = spot.findings_in(board.review, passage)
    text = wrapped(document.sentences, spot.sentences.within(span), :translation, found, width)
    rows.append(text.map(runs => Row { runs, spot: at }))
    for finding in found {
      style = if spot.is_fine() { muted } else { mark(finding.problem).style() }
      notes.append(note_rows(note(finding, board.review.original, document), style, at, width))
    }

    // Notes gather at the end of the passage, unless a verdict has to stand under its spot.
    judged = verdict_notes(spot, passage)
    if not judged.is_empty() { rows.append(replace(edit notes, [])) }
    for (shown, line) in judged { rows.append(note_rows(line, shown.style(), at, width)) }
  }

  rows + notes
}

fn verdict_notes(spot: Spot, passage: Size) -> List<(Mark, Text)> {
  var placed = List<(Mark, Verdict)>()
  if spot.verdict is some(own) {
    placed.push((if spot.is_fine() { :fine } else { :error }, own.value))
  }

  for recheck in spot.rechecks {
    if recheck.passage == passage { placed.push((:recheck, recheck.verdict)) }
  }

  var lines = List<(Mark, Text)>()
  for (shown, verdict) in placed {
    remark = verdict.remark() else ""
    lines.push((shown, "{shown.symbol} {if remark == "" { shown.name } else { remark }}"))
    if spot.is_stray() {
      lines.push((shown, "original was: {or_dash(verdict.subject.original)}"))
    }

    if spot.is_stray() or shown is :recheck {
      lines.push((shown, "was: {or_dash(verdict.subject.translation)}"))
    }
  }

  lines
}

pub fn or_dash(sentences: Str) -> Str {
  if sentences == "" { "—" } else { sentences }
}

fn note_rows(text: Str, style: Style, spot: Size, width: Size) -> List<Row> {
  tui.wrap([Run { text, style }], width).map(runs => Row { runs, is_note: true, spot })
}

pub fn note(finding: Finding, original: Document, translation: Document) -> Text {
  group = finding.group
  text = match finding.problem {
    :omitted => "omitted: {quoted(original.sentences[group.original.start])}"
    :added => "not in the original: {quoted(translation.sentences[group.translation.start])}"
    :weak(doubt) => "weak match: {doubt.reason}"
    :figures(mismatches) =>
      mismatches.map(each => figures_note(each, translation.language.notation)).join("; ")
  }

  "{mark(finding.problem).symbol} {text}"
}

fn quoted(sentence: Sentence) -> Text { "“{tui.truncate(sentence.text, quoted_columns)}”" }

fn figures_note(mismatch: Mismatch, notation: Notation) -> Text {
  text = described(mismatch.difference, notation)
  if mismatch.cell is some(cell) { "column {cell + 1} {text}" } else { text }
}

// Both sides' values are given in the translation's notation. Otherwise a 1,750 that was copied
// into French would seem to differ from itself.
fn described(difference: Difference, notation: Notation) -> Text {
  (ours, theirs) = (listed(difference.translation, notation), listed(difference.original, notation))
  if ours == "" { return "lacks the original's {theirs}" }
  if theirs == "" { return "has {ours}, which the original lacks" }
  "has {ours} where the original has {theirs}"
}

fn listed(found: [Figure], notation: Notation) -> Text {
  texts = found.map(figure => match figure.reading {
    :number(value) => notation.format(value, groups_four_digits: not figure.is_ungrouped())
    :compound(_, _) if figure.scale == 0 => figure.spelling
    :compound(_, _) => "{figure.spelling} × {notation.format(Value(false, [1], figure.scale))}"
  })

  texts.join("; ")
}

// Each sentence starts a row, which shows how the translator split and joined them.
fn wrapped(
  sentences: [Sentence],
  span: Span,
  side: Side,
  found: [Finding],
  width: Size,
) -> List<List<Run>> {
  var rows = List<List<Run>>()
  for at in span.start..span.end {
    rows.append(tui.wrap(marked(sentences[at], at, side, found), width))
  }

  rows
}

// Colors the sentence if it has no partner, and underlines each of its figures that has none.
fn marked(sentence: Sentence, at: Size, side: Side, found: [Finding]) -> List<Run> {
  text = sentence.with_margins()
  var ranges = List<StyledRange>()
  for finding in found {
    span = if side is :original { finding.group.original } else { finding.group.translation }
    if not span.has(at) { continue }

    color = mark(finding.problem).color
    match finding.problem {
      :weak(_) => {}
      // Later ranges win, and a figure has to show within a colored sentence.
      :omitted | :added =>
        ranges.insert(0, StyledRange { start: 0, end: text.size, style: Style { color } })
      :figures(mismatches) => {
        lone = mismatches.flat_map(each => if side is :original {
          each.difference.original
        } else {
          each.difference.translation
        })

        style = Style { color, bold: true, underline: true }
        for figure in sentence.figures {
          if lone.any(other => other.start == figure.start and other.spelling == figure.spelling) {
            shown = sentence.shown_span(figure)
            ranges.push(StyledRange { start: shown.start, end: shown.end, style })
          }
        }
      }
    }
  }

  tui.styled_runs(text, ranges)
}
