// A plain text as its sentences, each with its figures.
import ./figures { Figure }
import ./items { leading_label }
import ./language { Language }
import ./rows
import ./sentence_ends
import ./spans { Span }
import ./wrapping { Margin }

// `cell_count` is that of the table's row that the sentence is in, or 0 in prose.
pub data Sentence {
  text: Text,
  starts_paragraph: Bool,
  figures: List<Figure>,
  cell_count: Size,
  margins: List<Margin>,
}

pub data Document { name: Text, language: Language, sentences: List<Sentence> }

pub fn Document.new(name: Str, language: Language, text: Str) -> Document {
  var sentences = List<Sentence>()
  for paragraph in wrapping.paragraphs(text, language) {
    (written, spaced) = (paragraph.written, paragraph.spaced)
    cells: List<Span> = if rows.is_row(written) { rows.cells(written, spaced) } else { [] }
    for index, span in sentence_ends.split(spaced, language) {
      sentence = spaced[span.start..span.end]
      found = if cells.is_empty() {
        figures.find(sentence, language, starts_paragraph: index == 0)
      } else {
        rows.figures_in(span, spaced, cells, language)
      }

      sentences.push(Sentence {
        text: sentence,
        starts_paragraph: index == 0,
        figures: found,
        cell_count: cells.size,
        margins: paragraph.margins_in(span),
      })
    }
  }

  Document { name, language, sentences }
}

pub fn Sentence.with_margins(self) -> Text {
  var shown = "", done: Size = 0
  for margin in @margins {
    shown.add("{@text[done..margin.at]}{margin.marks}")
    done = margin.at
  }

  "{shown}{@text[done..]}"
}

// Where a figure is in `with_margins`.
pub fn Sentence.shown_span(self, figure: Figure) -> Span {
  Span {
    start: figure.start
      + @margins.sum(each => if each.at <= figure.start { each.marks.size } else { 0 }),
    end: figure.end + @margins.sum(each => if each.at < figure.end { each.marks.size } else { 0 }),
  }
}

pub fn Sentence.label(self) -> Str? {
  if @starts_paragraph { leading_label(@text) } else { none }
}
