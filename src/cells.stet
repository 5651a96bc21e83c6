// What one pane shows of one passage, as wrapped rows: its text, and a note for each finding.
import extra/tui { Run, Style, StyledRange }
import ./board { Board }
import ./document { Sentence }
import ./findings { Finding }
import ./marks { mark }
import ./notes
import ./review { Review }
import ./spans { Span }
import ./styles { color_of, muted, style_of }

// `spot` is the position on the board of the spot that a translation's row belongs to.
pub data Row { runs: List<Run>, is_note: Bool = false, spot: Size? = none }

type Side = original | translation

// With no sentences there's still a row, so that the pane has something to light.
const no_text: List<Run> = [Run { text: "—" }]

pub fn of_original(review: Review, passage: Size, width: Size) -> List<Row> {
  found = review.translations.flat_map(translation => translation.findings[passage])
  span = review.passages[passage].original
  if span.is_empty() { return [Row { runs: no_text }] }
  wrapped(review.original.sentences, span, :original, found, width).map(runs => Row { runs })
}

pub fn of_translation(board: Board, translation: Size, passage: Size, width: Size) -> List<Row> {
  document = board.review.translations[translation].document
  span = board.review.passages[passage].shares[translation].sentences
  here = board.spots_in(passage, translation)
  var rows = List<Row>(), pending = List<Row>()
  if span.is_empty() { rows.push(Row { runs: no_text, spot: here.first() }) }

  for at in here {
    spot = board.spots[at]
    found = spot.findings_in(board.review, passage)
    text = wrapped(document.sentences, spot.sentences.within(span), :translation, found, width)
    rows.append(text.map(runs => Row { runs, spot: at }))
    for finding in found {
      style = if spot.is_fine() { muted } else { style_of(mark(finding.problem)) }
      note = notes.of_finding(finding, board.review.original, document)
      pending.append(note_rows(note, style, at, width))
    }

    // Notes gather at the end of the passage, unless a verdict has to stand under its spot.
    judged = notes.of_verdicts(spot, passage)
    if not judged.is_empty() { rows.append(replace(edit pending, [])) }
    for (shown, line) in judged { rows.append(note_rows(line, style_of(shown), at, width)) }
  }

  rows + pending
}

fn note_rows(text: Str, style: Style, spot: Size, width: Size) -> List<Row> {
  tui.wrap([Run { text, style }], width).map(runs => Row { runs, is_note: true, spot })
}

// Each sentence starts a row, which shows how the translator split and joined them.
fn wrapped(
  sentences: [Sentence],
  span: Span,
  side: Side,
  found: [Finding],
  width: Size,
) -> List<List<Run>> {
  var rows = List<List<Run>>()
  for at in span.start..span.end {
    rows.append(tui.wrap(marked(sentences[at], at, side, found), width))
  }

  rows
}

// Colors the sentence if it has no partner, and underlines each of its figures that has none.
fn marked(sentence: Sentence, at: Size, side: Side, found: [Finding]) -> List<Run> {
  text = sentence.with_margins()
  var ranges = List<StyledRange>()
  for finding in found {
    span = if side is :original { finding.group.original } else { finding.group.translation }
    if not span.has(at) { continue }

    color = color_of(mark(finding.problem))
    match finding.problem {
      :weak(_) => {}
      // Later ranges win, and a figure has to show within a colored sentence.
      :omitted | :added =>
        ranges.insert(0, StyledRange { start: 0, end: text.size, style: Style { color } })
      :figures(mismatches) => {
        lone = mismatches.flat_map(each => if side is :original {
          each.difference.original
        } else {
          each.difference.translation
        })

        style = Style { color, bold: true, underline: true }
        for figure in sentence.figures {
          if lone.any(other => other.start == figure.start and other.spelling == figure.spelling) {
            shown = sentence.shown_span(figure)
            ranges.push(StyledRange { start: shown.start, end: shown.end, style })
          }
        }
      }
    }
  }

  tui.styled_runs(text, ranges)
}
