// What one pane shows of one passage, as wrapped lines: its text, and a note for each finding.
import extra/tui { Run, Style, StyledRange }
import ./board { Board }
import ./document { Sentence }
import ./findings { Finding }
import ./marks { mark }
import ./notes
import ./review { Review }
import ./spans { Span }
import ./styles { color_of, muted, style_of }

// `spot` is the position on the board of the spot that a translation's line belongs to.
pub data PaneLine { runs: List<Run>, is_note: Bool = false, spot: Size? = none }

type Side = original | translation

// With no sentences there's still a line, so that the pane has something to light.
const no_text: List<Run> = [Run { text: "—" }]

pub fn of_original(review: Review, passage: Size, width: Size) -> List<PaneLine> {
  found = review.translations.flat_map(translation => translation.findings[passage])
  span = review.passages[passage].original
  if span.is_empty() { return [PaneLine { runs: no_text }] }
  wrapped(review.original.sentences, span, :original, found, width).map(runs => PaneLine { runs })
}

pub fn of_translation(
  board: Board,
  translation: Size,
  passage: Size,
  width: Size,
) -> List<PaneLine> {
  document = board.review.translations[translation].document
  span = board.review.passages[passage].shares[translation].sentences
  here = board.spots_in(passage, translation)
  var lines = List<PaneLine>(), pending = List<PaneLine>()
  if span.is_empty() { lines.push(PaneLine { runs: no_text, spot: here.first() }) }

  for at in here {
    spot = board.spots[at]
    found = spot.findings_in(board.review, passage)
    if spot.sentences() is some(group) {
      text = wrapped(document.sentences, group.translation.within(span), :translation, found, width)
      lines.append(text.map(runs => PaneLine { runs, spot: at }))
    }

    for finding in found {
      style = if spot.is_fine() { muted } else { style_of(mark(finding.problem)) }
      note = notes.of_finding(finding, board.review.original, document)
      pending.append(note_lines(note, style, at, width))
    }

    // Notes gather at the end of the passage, unless a verdict has to stand under its spot.
    judged = notes.of_verdicts(spot, passage)
    if not judged.is_empty() { lines.append(replace(edit pending, [])) }
    for (shown, note) in judged { lines.append(note_lines(note, style_of(shown), at, width)) }
  }

  lines + pending
}

fn note_lines(text: Str, style: Style, spot: Size, width: Size) -> List<PaneLine> {
  tui.wrap([Run { text, style }], width).map(runs => PaneLine { runs, is_note: true, spot })
}

// Each sentence starts a line, which shows how the translator split and joined them.
fn wrapped(
  sentences: [Sentence],
  span: Span,
  side: Side,
  found: [Finding],
  width: Size,
) -> List<List<Run>> {
  var lines = List<List<Run>>()
  for at in span.start..span.end {
    lines.append(tui.wrap(marked(sentences[at], at, side, found), width))
  }

  lines
}

// Colors the sentence if it has no partner, and underlines each of its figures that has none.
fn marked(sentence: Sentence, at: Size, side: Side, found: [Finding]) -> List<Run> {
  text = sentence.with_margins()
  var ranges = List<StyledRange>()
  for finding in found {
    span = if side is :original { finding.group.original } else { finding.group.translation }
    if not span.has(at) { continue }

    color = color_of(mark(finding.problem))
    match finding.problem {
      :weak(_) => {}
      // Later ranges win, and a figure has to show within a colored sentence.
      :omitted | :added =>
        ranges.insert(0, StyledRange { start: 0, end: text.size, style: Style { color } })
      :figures(mismatches) => {
        lone = mismatches.flat_map(each => if side is :original {
          each.difference.original
        } else {
          each.difference.translation
        })

        style = Style { color, bold: true, underline: true }
        for figure in sentence.figures {
          if lone.any(other => other.start == figure.start and other.spelling == figure.spelling) {
            shown = sentence.shown_span(figure)
            ranges.push(StyledRange { start: shown.start, end: shown.end, style })
          }
        }
      }
    }
  }

  tui.styled_runs(text, ranges)
}
