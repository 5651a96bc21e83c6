// Finds a text's paragraphs, by joining the lines that were broken just to fit the page.
import unicode
import ./characters {
  is_chinese_or_japanese, is_wide, last_char, starts_in_lower_case, trim_end_blanks,
}
import ./figures
import ./items
import ./language { Language }
import ./rows
import ./spans { Span }

// A line shorter than this wasn't ended by wrapping, however short its neighbors are.
const narrowest_wrap = 30

// Among lines this wide, a shorter one is likelier to be a heading.
const ordinary_wrap = 40

// A deeper indent than one tab is likelier to center a heading than to narrow some prose.
const tab_columns = 8

// The "> " that a wrapped quotation repeats before the byte `at` of the text. It's no part of the
// text, since wrapping moves it. But it's shown, since it might have meant "more than".
pub data Margin { at: Size, marks: Text }

// In `spaced` a tab becomes two spaces, because one could join two figures into a single number.
// The margins have their places in that.
pub type Paragraph {
  pub readonly written: Text = "",
  pub readonly spaced: Text = "",
  margins: List<Margin> = [],
}

fn Paragraph.add(edit self, text: Str) {
  @written.add(text)
  @spaced.add(text.replace("\t", "  "))
}

fn Paragraph.join_line(edit self, margin: Str, line: Str) {
  @written.truncate(trim_end_blanks(@written).size)
  @spaced.truncate(trim_end_blanks(@spaced).size)
  @add(gap(@written, line))
  if margin.has('>') {
    @margins.push(Margin { at: @spaced.size, marks: "> ".repeat(margin.count(">")) })
  }

  @add(line)
}

pub fn Paragraph.margins_in(self, span: Span) -> List<Margin> {
  first = @margins.partition_point(margin => margin.at < span.start)
  end = @margins.partition_point(margin => margin.at < span.end)
  @margins[first..end].map(margin => Margin { ..margin, at: margin.at - span.start })
}

// A line by itself isn't trimmed, since a tab at either end of a row stands for an empty cell.
pub fn paragraphs(text: Str, language: Language) -> List<Paragraph> {
  lines = text.trim_prefix("\u{feff}").lines()
  var found = List<Paragraph>()
  for block in lines.split_where(line => unicode.trim(line).is_empty()) {
    width = prose_width(block)
    for index, line in block {
      if index > 0 and not rows.ends_with_empty_cell(block[index - 1], line) {
        edit last = found[found.size - 1]
        depth = max(quotation_depth(last.written), quotation_depth(block[index - 1]))
        (margin, rest) = split_margin(line, depth)
        if is_wrapped(without_margin(last.written), block[index - 1], rest, width, language) {
          last.join_line(margin, rest)
          continue
        }
      }

      var paragraph = Paragraph {}
      paragraph.add(line)
      found.push(paragraph)
    }
  }

  found
}

// Returns a line's indent with at most `depth` of a quotation's `>`, and the rest of it, trimmed.
fn split_margin(line: Str, depth: Int) -> (Str, Str) {
  var marks = 0
  (margin, rest) = unicode.split_prefix_where(line, c => {
    if c == '>' { marks += 1 }
    c.is_space() or (c == '>' and marks <= depth)
  })

  (margin, unicode.trim(rest))
}

fn whole_margin(line: Str) -> Str { split_margin(line, line.size).0 }
fn without_margin(line: Str) -> Str { split_margin(line, line.size).1 }
fn quotation_depth(line: Str) -> Int { whole_margin(line).count(">") }

// Whether `line` carries on a paragraph that ends with `last_line`, in a block of lines that's
// `width` columns wide. Only `last_line` has its margin.
fn is_wrapped(paragraph: Str, last_line: Str, line: Str, width: Int, language: Language) -> Bool {
  previous = without_margin(last_line)

  // A line with just a `>` parts the paragraphs of a quotation.
  if previous == "" or line == "" { return false }

  if is_heading(previous) or rows.may_end_row(previous) { return false }
  if starts_heading_or_row(line)
      or items.starts_bulleted_item(line, paragraph)
      or items.starts_labeled_item(line, previous, paragraph, language) {
    return false
  }

  if starts_in_lower_case(line) or is_full(whole_margin(last_line), previous, line, width) {
    return true
  }

  // However short the line is, its figure isn't cut. But "B." or "2.1" is no part of one.
  not items.has_punctuated_label(line)
    and figures.runs_on(paragraph, "{gap(paragraph, line)}{line}", language)
}

fn is_heading(line: Str) -> Bool { line.starts_with("#") }
fn starts_heading_or_row(line: Str) -> Bool { is_heading(line) or rows.may_start_row(line) }

// The width that a block of lines was wrapped at, if it was.
fn prose_width(block: [Str]) -> Int {
  prose = block.map(line => without_margin(line)).filter(line => not starts_heading_or_row(line))
  prose.map(fitted_width).max() else 0
}

// A line's width without its links and words as long, which may have overrun the page.
fn fitted_width(line: Str) -> Int {
  overruns = unicode
    .split_where(line, c => c == ' ' or is_wide(c))
    .filter(
      word => word.contains("://") or word.contains("www.") or word.char_count() > narrowest_wrap
    )
  unicode.display_width(line) - overruns.sum(word => unicode.display_width(word))
}

// Whether `line` left no room for the start of `next`, in a block that's `width` columns wide.
fn is_full(indent: Str, line: Str, next: Str, width: Int) -> Bool {
  word = next.words().first() else next
  (used, needed) = (unicode.display_width(line), unicode.display_width(word))
  if used + needed < width * 3 / 4 { return false }

  end = used
    + if indent.has('\t') { tab_columns } else { min(unicode.display_width(indent), tab_columns) }
  if end + needed >= ordinary_wrap { return true }

  // A Chinese or Japanese line can be broken anywhere but before a few marks.
  is_unspaced =
    [last_char(line), next.chars.first()].all(each => each is some(c) and is_chinese_or_japanese(c))
  unbreakable = if is_unspaced { unicode.display_width(word.first_chars(3)) } else { needed }
  width < ordinary_wrap and end + unbreakable >= narrowest_wrap
}

// What the break between these two stands for.
fn gap(text: Str, next: Str) -> Text {
  (some(last), some(first)) = (last_char(text), next.chars.first()) else return ""
  is_unspaced =
    is_chinese_or_japanese(first) or (is_chinese_or_japanese(last) and not unicode.is_letter(first))
  if is_unspaced { "" } else { " " }
}
