// Parts a table's row into cells, and reads the figures of each.
import unicode
import ./figures { Figure }
import ./language { Language }
import ./losses
import ./spans { Span }

// Tabs or bars part the cells, or else two or more spaces. The bars around a row part nothing, and
// in such a row a tab beside a bar is just padding.
fn split(row: Str) -> List<Str> {
  line = unicode.trim(row)
  if not row.has('\t') and not row.has('|') {
    return line.split_text("  ").filter(cell => not cell.is_blank())
  }

  parts = if line.starts_with("|") {
    line[1..].trim_suffix("|").split('|').map(part => part.trim())
  } else {
    row.trim_end_chars(" ").trim_suffix("|").split('|').list()
  }

  parts.flat_map(part => part.split('\t').list())
}

// Where each cell of `row` is in `text`, which is that row with spaces for its tabs.
pub fn cells(row: Str, text: Str) -> List<Span> {
  var found = List<Span>(), done: Size = 0
  for cell in split(row) {
    content = unicode.trim(cell)
    start = done + (text[done..].find_bytes(content) else panic("a cell isn't in its row"))
    done = start + content.size
    found.push(Span { start, end: done })
  }

  found
}

// The figures of one sentence of the row in `text`. Each cell is read by itself, so that no other
// can give a figure a sign or a word such as "million".
pub fn figures_in(sentence: Span, text: Str, cells: [Span], language: Language) -> List<Figure> {
  var found = List<Figure>()
  for cell in cells.partition_point(each => each.end <= sentence.start)..cells.size {
    whole = cells[cell]
    if whole.start >= sentence.end { break }

    part = whole.within(sentence)
    starts_paragraph = cell == 0 and text[..part.start].chars.all(c => c.is_space())
    for figure in figures.find(text[part.start..part.end], language, starts_paragraph) {
      (start, end) = (part.start + figure.start, part.start + figure.end)

      // In the first cell, (1) is the row's number.
      is_loss =
        cell > 0 and losses.is_bracketed(text[whole.start..start], text[end..whole.end], language)
      found.push(Figure {
        ..if is_loss { figure.as_loss() } else { figure },
        start: start - sentence.start,
        end: end - sentence.start,
        cell,
      })
    }
  }

  found
}
