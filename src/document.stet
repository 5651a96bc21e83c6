// Splits a plain text into paragraphs and sentences.
import unicode
import ./characters { starts_in_lower_case, trim_end_blanks }
import ./figures { Figure }
import ./items { leading_label }
import ./language { Language }
import ./rows
import ./sentence_ends
import ./spans { Span }
import ./wrapping

// `cell_count` is that of the table's row that the sentence is in, or 0 in prose.
pub data Sentence {
  text: Text,
  starts_paragraph: Bool,
  figures: List<Figure>,
  cell_count: Size,
  margins: List<Margin>,
}

// The "> " that a wrapped quotation repeats before the byte `at` of the text. It's no part of the
// text, since wrapping moves it. But it's shown, since it might have meant "more than".
pub data Margin { at: Size, marks: Text }

pub data Document { name: Text, language: Language, sentences: List<Sentence> }

pub fn Document.new(name: Str, language: Language, text: Str) -> Document {
  var sentences = List<Sentence>()
  for paragraph in paragraphs(text, language) {
    (written, spaced) = (paragraph.written, paragraph.spaced)
    cells: List<Span> = if rows.is_row(written) { rows.cells(written, spaced) } else { [] }
    for index, span in sentence_ends.split(spaced, language) {
      sentence = spaced[span.start..span.end]
      found = if cells.is_empty() {
        figures.find(sentence, language, starts_paragraph: index == 0)
      } else {
        rows.figures_in(span, spaced, cells, language)
      }

      sentences.push(Sentence {
        text: sentence,
        starts_paragraph: index == 0,
        figures: found,
        cell_count: cells.size,
        margins: paragraph.margins_in(span),
      })
    }
  }

  Document { name, language, sentences }
}

pub fn Sentence.with_margins(self) -> Text {
  var shown = "", done: Size = 0
  for margin in @margins {
    shown.add("{@text[done..margin.at]}{margin.marks}")
    done = margin.at
  }

  "{shown}{@text[done..]}"
}

// Where a figure is in `with_margins`.
pub fn Sentence.shown_span(self, figure: Figure) -> Span {
  Span {
    start: figure.start
      + @margins.sum(each => if each.at <= figure.start { each.marks.size } else { 0 }),
    end: figure.end + @margins.sum(each => if each.at < figure.end { each.marks.size } else { 0 }),
  }
}

pub fn Sentence.label(self) -> Str? {
  if @starts_paragraph { leading_label(@text) } else { none }
}

// In `spaced` a tab becomes two spaces, because one could join two figures into a single number.
// The margins have their places in that.
type Paragraph { written: Text = "", spaced: Text = "", margins: List<Margin> = [] }

fn Paragraph.add(edit self, text: Str) {
  @written.add(text)
  @spaced.add(text.replace("\t", "  "))
}

fn Paragraph.join_line(edit self, margin: Str, line: Str) {
  @written.truncate(trim_end_blanks(@written).size)
  @spaced.truncate(trim_end_blanks(@spaced).size)
  @add(wrapping.gap(@written, line))
  if margin.has('>') {
    @margins.push(Margin { at: @spaced.size, marks: "> ".repeat(margin.count(">")) })
  }

  @add(line)
}

fn Paragraph.margins_in(self, span: Span) -> List<Margin> {
  first = @margins.partition_point(margin => margin.at < span.start)
  end = @margins.partition_point(margin => margin.at < span.end)
  @margins[first..end].map(margin => Margin { ..margin, at: margin.at - span.start })
}

// Joins the lines that were only broken to fit the page. A line by itself isn't trimmed, since a
// tab at either end of a row stands for an empty cell.
fn paragraphs(text: Str, language: Language) -> List<Paragraph> {
  lines = text.trim_prefix("\u{feff}").lines()
  var found = List<Paragraph>()
  for block in lines.split_where(line => unicode.trim(line).is_empty()) {
    width = block
        .map(line => without_margin(line))
        .filter(line => not starts_heading_or_row(line))
        .map(wrapping.fitted_width)
        .max()
      else 0
    for index, line in block {
      if index > 0 and not rows.ends_with_empty_cell(block[index - 1], line) {
        edit last = found[found.size - 1]
        depth = max(quotation_depth(last.written), quotation_depth(block[index - 1]))
        (margin, rest) = split_margin(line, depth)
        if is_wrapped(without_margin(last.written), block[index - 1], rest, width, language) {
          last.join_line(margin, rest)
          continue
        }
      }

      var paragraph = Paragraph {}
      paragraph.add(line)
      found.push(paragraph)
    }
  }

  found
}

// Returns a line's indent with at most `depth` of a quotation's `>`, and the rest of it, trimmed.
fn split_margin(line: Str, depth: Int) -> (Str, Str) {
  var marks = 0
  (margin, rest) = unicode.split_prefix_where(line, c => {
    if c == '>' { marks += 1 }
    c.is_space() or (c == '>' and marks <= depth)
  })

  (margin, unicode.trim(rest))
}

fn whole_margin(line: Str) -> Str { split_margin(line, line.size).0 }
fn without_margin(line: Str) -> Str { split_margin(line, line.size).1 }
fn quotation_depth(line: Str) -> Int { whole_margin(line).count(">") }

// Whether `line` carries on a paragraph that ends with `last_line`, in a block of lines that's
// `width` columns wide. Only `last_line` has its margin.
fn is_wrapped(paragraph: Str, last_line: Str, line: Str, width: Int, language: Language) -> Bool {
  previous = without_margin(last_line)

  // A line with just a `>` parts the paragraphs of a quotation.
  if previous == "" or line == "" { return false }

  if is_heading(previous) or rows.may_end_row(previous) { return false }
  if starts_heading_or_row(line)
      or items.starts_bulleted_item(line, paragraph)
      or items.starts_labeled_item(line, previous, paragraph, language) {
    return false
  }

  if starts_in_lower_case(line)
      or wrapping.is_full(whole_margin(last_line), previous, line, width) {
    return true
  }

  // However short the line is, its figure isn't cut. But "B." or "2.1" is no part of one.
  not items.has_punctuated_label(line)
    and figures.runs_on(paragraph, "{wrapping.gap(paragraph, line)}{line}", language)
}

fn is_heading(line: Str) -> Bool { line.starts_with("#") }
fn starts_heading_or_row(line: Str) -> Bool { is_heading(line) or rows.may_start_row(line) }
