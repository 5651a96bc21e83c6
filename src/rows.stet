// Tells a table's rows from prose, parts a row into cells, and reads the figures of each.
//
// `is_row` says what a row is. It needs a whole paragraph, so while lines are still being joined,
// `may_start_row` and `may_end_row` say where a break has to stay. They ask for less, since a row
// that's joined to another line would hide a figure that's in the wrong row or column. So a line
// with "2.1", a tab and a sentence is kept by itself, but then turns out to be prose.
import unicode
import ./figures { Figure }
import ./items { ends_clause, leading_bullet, leading_label }
import ./language { Language }
import ./losses
import ./spans { Span }

// Whether a paragraph, with the tabs at its ends, is read cell by cell.
pub fn is_row(paragraph: Str) -> Bool {
  line = unicode.trim(paragraph)
  if line.starts_with("|")
      or paragraph.trim_start().count("\t") >= 2
      or ends_with_column_of_figures(paragraph, "\t") {
    return true
  }

  // Prose has a tab too, after its paragraph's number or by accident at its end.
  (first, rest) = line.cut('\t')
  if rest is none {
    return has_columns(line) or (paragraph.ends_with("\t") and not ends_clause(line))
  }

  has_columns(line) and not (leading_label(first) == first and ends_clause(line))
}

// These take a trimmed line. A bar only guards its own end, so a row with none after it can wrap.
pub fn may_start_row(line: Str) -> Bool { line.starts_with("|") or has_columns(line) }
pub fn may_end_row(line: Str) -> Bool { line.ends_with("|") or has_columns(line) }

// Whether an untrimmed line ends a row by its tabs alone. One may be there by accident, so it takes
// a second in that line or the next.
pub fn ends_with_empty_cell(line: Str, next: Str) -> Bool {
  line.ends_with("\t") and (line.count("\t") > 1 or ends_with_column_of_figures(next, "\t"))
}

// Whether a trimmed line has tabs, spaces or bars inside it that part columns.
fn has_columns(line: Str) -> Bool {
  has_tabbed_columns(line)
    or ends_with_column_of_figures(line, "  ")
    or (not line.ends_with("|") and ends_with_column_of_figures(line, " | "))
}

// A tab that only follows an item's label or bullet doesn't make a table.
fn has_tabbed_columns(line: Str) -> Bool {
  (first, some(rest)) = line.cut('\t') else return false
  is_labeled = leading_label(first) is some(label) and label != first
  is_item = (is_labeled or leading_bullet(line) is not none) and not first.has(' ')
  rest.has('\t') or not is_item
}

// Prose has such gaps too, so the last column that isn't empty or a dash has to be a figure with at
// most a short unit.
fn ends_with_column_of_figures(line: Str, gap: Str) -> Bool {
  columns = line.split_text(gap)
  last =
    columns.find_last_where(column => column.trim() is not "" | "-" | "–" | "—") else return false
  follows_stop = gap == "  "
    and last > 0
    and columns[last - 1].ends_with(".")
    and not columns[last].starts_with(" ")
  columns.size > 1
    and columns[last].chars.any(unicode.is_digit)
    and columns[last].char_list().count(unicode.is_letter) <= 3
    and not follows_stop
}

// Tabs or bars part the cells, or else two or more spaces. The bars around a row part nothing, and
// in such a row a tab beside a bar is just padding.
fn split(row: Str) -> List<Str> {
  line = unicode.trim(row)
  if not row.has('\t') and not row.has('|') {
    return line.split_text("  ").filter(cell => not cell.is_blank())
  }

  parts = if line.starts_with("|") {
    line[1..].trim_suffix("|").split('|').map(part => part.trim())
  } else {
    row.trim_end_chars(" ").trim_suffix("|").split('|').list()
  }

  parts.flat_map(part => part.split('\t').list())
}

// Where each cell of `row` is in `text`, which is that row with spaces for its tabs.
pub fn cells(row: Str, text: Str) -> List<Span> {
  var found = List<Span>(), done: Size = 0
  for cell in split(row) {
    content = unicode.trim(cell)
    start = done + (text[done..].find_bytes(content) else panic("a cell isn't in its row"))
    done = start + content.size
    found.push(Span { start, end: done })
  }

  found
}

// The figures of one sentence of the row in `text`. Each cell is read by itself, so that no other
// can give a figure a sign or a word such as "million".
pub fn figures_in(sentence: Span, text: Str, cells: [Span], language: Language) -> List<Figure> {
  var found = List<Figure>()
  for cell in cells.partition_point(each => each.end <= sentence.start)..cells.size {
    whole = cells[cell]
    if whole.start >= sentence.end { break }

    part = whole.within(sentence)
    starts_paragraph = cell == 0 and text[..part.start].chars.all(c => c.is_space())
    for figure in figures.find(text[part.start..part.end], language, starts_paragraph) {
      (start, end) = (part.start + figure.start, part.start + figure.end)

      // In the first cell, (1) is the row's number.
      is_loss =
        cell > 0 and losses.is_bracketed(text[whole.start..start], text[end..whole.end], language)
      found.push(Figure {
        ..if is_loss { figure.as_loss() } else { figure },
        start: start - sentence.start,
        end: end - sentence.start,
        cell,
      })
    }
  }

  found
}
