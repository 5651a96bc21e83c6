// A strip for each translation, which shows the open findings and the verdicts of the whole text in
// one row.
import extra/tui { Frame, Run, Style }
import ./app { App }
import ./board { Board }
import ./cells { Mark, mark, muted }
import ./review { Review }
import ./spots { Spot }

// The first row has the pointer to the current passage.
pub fn height(review: Review) -> Size { review.translations.size + 1 }

pub fn draw(edit frame: Frame, app: App) {
  translations = app.board.review.translations
  tags = translations.map(translation => "{translation.document.language.tag} ")
  totals = List.filled_by(translations.size, at => " {app.board.total(at)}")
  left = widest(tags)
  width = max(frame.columns - left - widest(totals), 1)

  frame.put(0, 0, "─".repeat(frame.columns), muted)
  frame.put(left + column_of(app.current, app.board.review.passages.size, width), 0, "▼", Style {
    bold: true,
  })

  for at in 0..translations.size {
    frame.put(0, at + 1, tags[at], Style { bold: true })
    frame.put_row(left, at + 1, strip(marks(app.board, at), width).map(drawn))
    frame.put(left + width, at + 1, totals[at], muted)
  }
}

fn widest(texts: [Text]) -> Size { texts.map(text => tui.display_width(text)).max() else 0 }

fn column_of(passage: Size, passage_count: Size, width: Size) -> Int {
  passage * width / passage_count
}

// The gravest mark of each passage.
fn marks(board: Board, translation: Size) -> List<Mark?> {
  board.by_passage.map(here => {
    var gravest: Mark? = none
    for at in here {
      if board.spots[at].translation == translation {
        gravest = graver(gravest, mark_of(board.spots[at]))
      }
    }

    gravest
  })
}

fn mark_of(spot: Spot) -> Mark? {
  if spot.is_fine() { return :fine }

  var gravest: Mark? = if spot.rechecks.is_empty() { none } else { :recheck }
  if spot.is_error() { return gravest else :error }
  for finding in spot.findings { gravest = graver(gravest, mark(finding.problem)) }
  gravest
}

fn graver(one: Mark?, other: Mark?) -> Mark? {
  (some(first), some(second)) = (one, other) else return one else other
  if Int(first) > Int(second) { first } else { second }
}

// The gravest mark in each column. `by_passage` has an entry for each passage.
fn strip(by_passage: [Mark?], width: Size) -> List<Mark?> {
  var columns = List<Mark?>.filled(width, none)
  for passage, found in by_passage {
    if found is none { continue }

    start = column_of(passage, by_passage.size, width)
    end = max(column_of(passage + 1, by_passage.size, width), start + 1)
    for edit shown in columns[start..end] { shown = graver(shown, found) }
  }

  columns
}

fn drawn(column: Mark?) -> Run {
  shown = column else return Run { text: "·", style: muted }
  Run { text: shown.symbol, style: shown.style() }
}
