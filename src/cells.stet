// What one pane shows of one passage, as wrapped rows.
import extra/tui { Run, Style }
import ./alignment { Span }
import ./document { Document }
import ./review { Review }

pub const muted = Style { dim: true }

pub data Cell { text: List<List<Run>> }

pub fn Cell.height(self) -> Size { @text.size }

pub fn of_original(review: Review, passage: Size, width: Size) -> Cell {
  Cell { text: wrapped(review.original, review.passages[passage].original, width) }
}

pub fn of_translation(review: Review, translation: Size, passage: Size, width: Size) -> Cell {
  sentences = review.passages[passage].shares[translation].sentences
  Cell { text: wrapped(review.translations[translation].document, sentences, width) }
}

// Each sentence starts a row, which shows how the translator split and joined them. With no
// sentences there's still a row, so that the pane has something to light.
fn wrapped(document: Document, span: Span, width: Size) -> List<List<Run>> {
  if span.is_empty() { return [[Run { text: "—" }]] }

  var rows = List<List<Run>>()
  for at in span.start..span.end {
    rows.append(tui.wrap([Run { text: document.sentences[at].text }], width))
  }

  rows
}
