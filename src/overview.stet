// A strip for each translation, which shows the findings of the whole text in one row.
import extra/tui { Frame, Run, Style }
import ./app { App }
import ./cells { mark, muted }
import ./findings { Finding, Problem }
import ./review { Review, Translation }

// The first row has the pointer to the current passage.
pub fn height(review: Review) -> Size { review.translations.size + 1 }

pub fn draw(edit frame: Frame, app: App) {
  translations = app.board.review.translations
  tags = translations.map(translation => "{translation.document.language.tag} ")
  totals = translations.map(
    translation => " {finding_count(translation).with_noun("finding", "findings")}"
  )
  left = widest(tags)
  width = max(frame.columns - left - widest(totals), 1)

  frame.put(0, 0, "─".repeat(frame.columns), muted)
  frame.put(left + column_of(app.current, app.board.review.passages.size, width), 0, "▼", Style {
    bold: true,
  })

  for at, translation in translations {
    frame.put(0, at + 1, tags[at], Style { bold: true })
    frame.put_row(left, at + 1, strip(translation.findings, width).map(drawn))
    frame.put(left + width, at + 1, totals[at], muted)
  }
}

fn widest(texts: [Text]) -> Size { texts.map(text => tui.display_width(text)).max() else 0 }

fn finding_count(translation: Translation) -> Int {
  translation.findings.sum(found => found.count(finding => not finding.continues_run))
}

fn column_of(passage: Size, passage_count: Size, width: Size) -> Int {
  passage * width / passage_count
}

// The gravest problem in each column. `findings` has an entry for each passage.
fn strip(findings: [List<Finding>], width: Size) -> List<Problem?> {
  var columns = List<Problem?>.filled(width, none)
  for passage, found in findings {
    start = column_of(passage, findings.size, width)
    end = max(column_of(passage + 1, findings.size, width), start + 1)
    for finding in found {
      for edit shown in columns[start..end] {
        if gravity(finding.problem) > (shown.map(gravity) else 0) { shown = finding.problem }
      }
    }
  }

  columns
}

table gravity(problem: Problem) -> Int {
  :omitted    => 4
  :added      => 3
  :figures(_) => 2
  :weak(_)    => 1
}

fn drawn(column: Problem?) -> Run {
  (symbol, color) = mark(column else return Run { text: "·", style: muted })
  Run { text: symbol, style: Style { color, bold: true } }
}
