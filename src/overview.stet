// A strip for each translation, which shows the open findings and the verdicts of the whole text in
// one row.
import extra/tui { Frame, Run, Style }
import ./app { App }
import ./marks { Mark, graver }
import ./review { Review }
import ./styles { muted, style_of }

// The first row has the pointer to the current passage.
pub fn height(review: Review) -> Size { review.translations.size + 1 }

pub fn draw(edit frame: Frame, app: App) {
  translations = app.board.review.translations
  tags = translations.map(translation => "{translation.document.language.tag} ")
  totals = app.board.summaries.map(summary => " {summary.total()}")
  left = widest(tags)
  width = max(frame.columns - left - widest(totals), 1)

  frame.put(0, 0, "─".repeat(frame.columns), muted)
  frame.put(left + column_of(app.current, app.board.review.passages.size, width), 0, "▼", Style {
    bold: true,
  })

  for at, summary in app.board.summaries {
    frame.put(0, at + 1, tags[at], Style { bold: true })
    frame.put_row(left, at + 1, strip(summary.marks, width).map(drawn))
    frame.put(left + width, at + 1, totals[at], muted)
  }
}

fn widest(texts: [Text]) -> Size { texts.map(text => tui.display_width(text)).max() else 0 }

fn column_of(passage: Size, passage_count: Size, width: Size) -> Int {
  passage * width / passage_count
}

// The gravest mark in each column. `by_passage` has an entry for each passage.
fn strip(by_passage: [Mark?], width: Size) -> List<Mark?> {
  var columns = List<Mark?>.filled(width, none)
  for passage, found in by_passage {
    if found is none { continue }

    start = column_of(passage, by_passage.size, width)
    end = max(column_of(passage + 1, by_passage.size, width), start + 1)
    for edit shown in columns[start..end] { shown = graver(shown, found) }
  }

  columns
}

fn drawn(column: Mark?) -> Run {
  shown = column else return Run { text: "·", style: muted }
  Run { text: shown.symbol, style: style_of(shown) }
}
