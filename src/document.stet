// Splits a plain text into paragraphs and sentences.
import unicode
import ./characters { starts_in_lower_case, trim_end_blanks }
import ./figures { Figure }
import ./items { ends_clause, leading_bullet, leading_label }
import ./language { Language }
import ./rows
import ./sentence_ends
import ./spans { Span }
import ./wrapping

// `cell_count` is that of the table's row that the sentence is in, or 0 in prose.
pub data Sentence {
  text: Text,
  starts_paragraph: Bool,
  figures: List<Figure>,
  cell_count: Size,
  margins: List<Margin>,
}

// The "> " that a wrapped quotation repeats before the byte `at` of the text. It's no part of the
// text, since wrapping moves it. But it's shown, since it might have meant "more than".
pub data Margin { at: Size, marks: Text }

pub data Document { name: Text, language: Language, sentences: List<Sentence> }

pub fn Document.new(name: Str, language: Language, text: Str) -> Document {
  var sentences = List<Sentence>()
  for paragraph in paragraphs(text, language) {
    (written, spaced) = (paragraph.written, paragraph.spaced)
    cells: List<Span> = if has_cells(written) { rows.cells(written, spaced) } else { [] }
    for index, span in sentence_ends.split(spaced, language) {
      sentence = spaced[span.start..span.end]
      found = if cells.is_empty() {
        figures.find(sentence, language, starts_paragraph: index == 0)
      } else {
        rows.figures_in(span, spaced, cells, language)
      }

      sentences.push(Sentence {
        text: sentence,
        starts_paragraph: index == 0,
        figures: found,
        cell_count: cells.size,
        margins: paragraph.margins_in(span),
      })
    }
  }

  Document { name, language, sentences }
}

pub fn Sentence.with_margins(self) -> Text {
  var shown = "", done: Size = 0
  for margin in @margins {
    shown.add("{@text[done..margin.at]}{margin.marks}")
    done = margin.at
  }

  "{shown}{@text[done..]}"
}

// Where a figure is in `with_margins`.
pub fn Sentence.shown_span(self, figure: Figure) -> Span {
  Span {
    start: figure.start
      + @margins.sum(each => if each.at <= figure.start { each.marks.size } else { 0 }),
    end: figure.end + @margins.sum(each => if each.at < figure.end { each.marks.size } else { 0 }),
  }
}

pub fn Sentence.label(self) -> Str? {
  if @starts_paragraph { leading_label(@text) } else { none }
}

// In `spaced` a tab becomes two spaces, because one could join two figures into a single number.
// The margins have their places in that.
type Paragraph { written: Text = "", spaced: Text = "", margins: List<Margin> = [] }

fn Paragraph.add(edit self, text: Str) {
  @written.add(text)
  @spaced.add(text.replace("\t", "  "))
}

fn Paragraph.join_line(edit self, margin: Str, line: Str) {
  @written.truncate(trim_end_blanks(@written).size)
  @spaced.truncate(trim_end_blanks(@spaced).size)
  @add(wrapping.gap(@written, line))
  if margin.has('>') {
    @margins.push(Margin { at: @spaced.size, marks: "> ".repeat(margin.count(">")) })
  }

  @add(line)
}

fn Paragraph.margins_in(self, span: Span) -> List<Margin> {
  first = @margins.partition_point(margin => margin.at < span.start)
  end = @margins.partition_point(margin => margin.at < span.end)
  @margins[first..end].map(margin => Margin { ..margin, at: margin.at - span.start })
}

// Joins the lines that were only broken to fit the page. A line by itself isn't trimmed, since a
// tab at either end of a row stands for an empty cell.
fn paragraphs(text: Str, language: Language) -> List<Paragraph> {
  lines = text.trim_prefix("\u{feff}").lines()
  var found = List<Paragraph>()
  for block in lines.split_where(line => unicode.trim(line).is_empty()) {
    width = block
        .map(line => without_margin(line))
        .filter(is_prose)
        .map(wrapping.fitted_width)
        .max()
      else 0
    for index, line in block {
      if index > 0 and not ends_with_empty_cell(block[index - 1], line) {
        edit last = found[found.size - 1]
        depth = max(quotation_depth(last.written), quotation_depth(block[index - 1]))
        (margin, rest) = split_margin(line, depth)
        if is_wrapped(without_margin(last.written), block[index - 1], rest, width, language) {
          last.join_line(margin, rest)
          continue
        }
      }

      var paragraph = Paragraph {}
      paragraph.add(line)
      found.push(paragraph)
    }
  }

  found
}

// Returns a line's indent with at most `depth` of a quotation's `>`, and the rest of it, trimmed.
fn split_margin(line: Str, depth: Int) -> (Str, Str) {
  var marks = 0
  (margin, rest) = unicode.split_prefix_where(line, c => {
    if c == '>' { marks += 1 }
    c.is_space() or (c == '>' and marks <= depth)
  })

  (margin, unicode.trim(rest))
}

fn whole_margin(line: Str) -> Str { split_margin(line, line.size).0 }
fn without_margin(line: Str) -> Str { split_margin(line, line.size).1 }
fn quotation_depth(line: Str) -> Int { whole_margin(line).count(">") }

// Whether `line` carries on a paragraph that ends with `last_line`, in a block of lines that's
// `width` columns wide. Only `last_line` has its margin.
fn is_wrapped(paragraph: Str, last_line: Str, line: Str, width: Int, language: Language) -> Bool {
  previous = without_margin(last_line)

  // A line with just a `>` parts the paragraphs of a quotation.
  if previous == "" or line == "" { return false }

  // Joining a table's rows would hide a figure that's in the wrong row or column.
  if previous.starts_with("#") or previous.ends_with("|") or is_table_row(previous) { return false }
  if not is_prose(line)
      or items.starts_bulleted_item(line, paragraph)
      or items.starts_labeled_item(line, previous, paragraph, language) {
    return false
  }

  if starts_in_lower_case(line)
      or wrapping.is_full(whole_margin(last_line), previous, line, width) {
    return true
  }

  // However short the line is, its figure isn't cut. But "B." or "2.1" is no part of one.
  not items.has_punctuated_label(line)
    and figures.runs_on(paragraph, "{wrapping.gap(paragraph, line)}{line}", language)
}

fn is_prose(line: Str) -> Bool {
  not (line.starts_with("#") or line.starts_with("|") or is_table_row(line))
}

// One tab at the end of a line may be there by accident, so it takes a second to make a table.
fn ends_with_empty_cell(line: Str, next: Str) -> Bool {
  line.ends_with("\t") and (line.count("\t") > 1 or ends_with_column_of_figures(next, "\t"))
}

// Whether a paragraph, with the tabs at its ends, is a table's row.
fn has_cells(paragraph: Str) -> Bool {
  line = unicode.trim(paragraph)
  if line.starts_with("|")
      or paragraph.trim_start().count("\t") >= 2
      or ends_with_column_of_figures(paragraph, "\t") {
    return true
  }

  // Prose has a tab too, after its paragraph's number or by accident at its end.
  (first, rest) = line.cut('\t')
  if rest is none {
    return is_table_row(line) or (paragraph.ends_with("\t") and not ends_clause(line))
  }

  is_table_row(line) and not (leading_label(first) == first and ends_clause(line))
}

fn is_table_row(line: Str) -> Bool {
  has_tabbed_columns(line)
    or ends_with_column_of_figures(line, "  ")
    or (not line.ends_with("|") and ends_with_column_of_figures(line, " | "))
}

// Prose has such gaps too, so the last column that isn't empty or a dash has to be a figure with at
// most a short unit.
fn ends_with_column_of_figures(line: Str, gap: Str) -> Bool {
  columns = line.split_text(gap)
  last =
    columns.find_last_where(column => column.trim() is not "" | "-" | "–" | "—") else return false
  follows_stop = gap == "  "
    and last > 0
    and columns[last - 1].ends_with(".")
    and not columns[last].starts_with(" ")
  columns.size > 1
    and columns[last].chars.any(unicode.is_digit)
    and columns[last].char_list().count(unicode.is_letter) <= 3
    and not follows_stop
}

// A tab that only follows an item's label or bullet doesn't make a table.
fn has_tabbed_columns(line: Str) -> Bool {
  (first, some(rest)) = line.cut('\t') else return false
  is_labeled = leading_label(first) is some(label) and label != first
  is_item = (is_labeled or leading_bullet(line) is not none) and not first.has(' ')
  rest.has('\t') or not is_item
}
