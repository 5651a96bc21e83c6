// Splits a plain text into paragraphs and sentences.
import unicode
import ./characters { is_wide, starts_in_lower_case, trim_end_blanks }
import ./figures { Figure }
import ./language { Language }
import ./rows
import ./spans { Span }
import ./wrapping

// `cell_count` is that of the table's row that the sentence is in, or 0 in prose.
pub data Sentence {
  text: Text,
  starts_paragraph: Bool,
  figures: List<Figure>,
  cell_count: Size,
  margins: List<Margin>,
}

// The "> " that a wrapped quotation repeats before the byte `at` of the text. It's no part of the
// text, since wrapping moves it. But it's shown, since it might have meant "more than".
pub data Margin { at: Size, marks: Text }

pub data Document { name: Text, language: Language, sentences: List<Sentence> }

const bullets = "-*•–—−·◦▪‣●■\u{f0b7}"  // The last is the one that Word exports.
const roman_numerals = " i ii iii iv v vi vii viii ix x xi xii xiii xiv xv xvi xvii xviii xix xx "
const number_marks = ascii_set(".,'")
const closing_marks = `"')]”’»«」』）*`

pub fn Document.new(name: Str, language: Language, text: Str) -> Document {
  var sentences = List<Sentence>()
  for paragraph in paragraphs(text, language) {
    (written, spaced) = (paragraph.written, paragraph.spaced)
    cells: List<Span> = if has_cells(written) { rows.cells(written, spaced) } else { [] }
    for index, span in split_sentences(spaced, language) {
      sentence = spaced[span.start..span.end]
      found = if cells.is_empty() {
        figures.find(sentence, language, starts_paragraph: index == 0)
      } else {
        rows.figures_in(span, spaced, cells, language)
      }

      sentences.push(Sentence {
        text: sentence,
        starts_paragraph: index == 0,
        figures: found,
        cell_count: cells.size,
        margins: paragraph.margins_in(span),
      })
    }
  }

  Document { name, language, sentences }
}

pub fn Sentence.with_margins(self) -> Text {
  var shown = "", done: Size = 0
  for margin in @margins {
    shown.add("{@text[done..margin.at]}{margin.marks}")
    done = margin.at
  }

  "{shown}{@text[done..]}"
}

// Where a figure is in `with_margins`.
pub fn Sentence.shown_span(self, figure: Figure) -> Span {
  Span {
    start: figure.start
      + @margins.sum(each => if each.at <= figure.start { each.marks.size } else { 0 }),
    end: figure.end + @margins.sum(each => if each.at < figure.end { each.marks.size } else { 0 }),
  }
}

// The number or letter of a heading or an item, without its punctuation: "2.1", or "b" for "(b)".
pub fn Sentence.label(self) -> Str? {
  if @starts_paragraph { leading_label(@text) } else { none }
}

fn leading_label(text: Str) -> Str? {
  word = try leading_word(text.trim_chars("#"))
  label = unicode.trim_where(word, c => c is '(' | ')' | '.')

  // 2.5 may be a figure and not a label, so its spellings in other notations are treated alike.
  is_numbered =
    label.split_in(number_marks).all(part => part.size <= 3 and part.to_u64() is not none)
  is_roman = label.lower_ascii().bytes.all(byte => byte is 'i' | 'v' | 'x')
  is_lettered = label != word and label != "" and (label.char_count() == 1 or is_roman)
  if is_numbered or is_lettered { label } else { none }
}

// This reads no further, since it may be asked of a long paragraph for each of its lines.
fn leading_word(text: Str) -> Str? {
  (word, _) = unicode.split_prefix_where(unicode.trim(text), c => not c.is_space())
  if word == "" { none } else { word }
}

// In `spaced` a tab becomes two spaces, because one could join two figures into a single number.
// The margins have their places in that.
type Paragraph { written: Text = "", spaced: Text = "", margins: List<Margin> = [] }

fn Paragraph.add(edit self, text: Str) {
  @written.add(text)
  @spaced.add(text.replace("\t", "  "))
}

fn Paragraph.join_line(edit self, margin: Str, line: Str) {
  @written.truncate(trim_end_blanks(@written).size)
  @spaced.truncate(trim_end_blanks(@spaced).size)
  @add(wrapping.gap(@written, line))
  if margin.has('>') {
    @margins.push(Margin { at: @spaced.size, marks: "> ".repeat(margin.count(">")) })
  }

  @add(line)
}

fn Paragraph.margins_in(self, span: Span) -> List<Margin> {
  first = @margins.partition_point(margin => margin.at < span.start)
  end = @margins.partition_point(margin => margin.at < span.end)
  @margins[first..end].map(margin => Margin { ..margin, at: margin.at - span.start })
}

// Joins the lines that were only broken to fit the page. A line by itself isn't trimmed, since a
// tab at either end of a row stands for an empty cell.
fn paragraphs(text: Str, language: Language) -> List<Paragraph> {
  lines = text.trim_prefix("\u{feff}").lines()
  var found = List<Paragraph>()
  for block in lines.split_where(line => unicode.trim(line).is_empty()) {
    width = block
        .map(line => without_margin(line))
        .filter(is_prose)
        .map(wrapping.fitted_width)
        .max()
      else 0
    for index, line in block {
      if index > 0 and not ends_with_empty_cell(block[index - 1], line) {
        edit last = found[found.size - 1]
        depth = max(quotation_depth(last.written), quotation_depth(block[index - 1]))
        (margin, rest) = split_margin(line, depth)
        if is_wrapped(without_margin(last.written), block[index - 1], rest, width, language) {
          last.join_line(margin, rest)
          continue
        }
      }

      var paragraph = Paragraph {}
      paragraph.add(line)
      found.push(paragraph)
    }
  }

  found
}

// Returns a line's indent with at most `depth` of a quotation's `>`, and the rest of it, trimmed.
fn split_margin(line: Str, depth: Int) -> (Str, Str) {
  var marks = 0
  (margin, rest) = unicode.split_prefix_where(line, c => {
    if c == '>' { marks += 1 }
    c.is_space() or (c == '>' and marks <= depth)
  })

  (margin, unicode.trim(rest))
}

fn whole_margin(line: Str) -> Str { split_margin(line, line.size).0 }
fn without_margin(line: Str) -> Str { split_margin(line, line.size).1 }
fn quotation_depth(line: Str) -> Int { whole_margin(line).count(">") }

// Whether `line` carries on a paragraph that ends with `last_line`, in a block of lines that's
// `width` columns wide. Only `last_line` has its margin.
fn is_wrapped(paragraph: Str, last_line: Str, line: Str, width: Int, language: Language) -> Bool {
  previous = without_margin(last_line)

  // A line with just a `>` parts the paragraphs of a quotation.
  if previous == "" or line == "" { return false }

  // Joining a table's rows would hide a figure that's in the wrong row or column.
  if previous.starts_with("#") or previous.ends_with("|") or is_table_row(previous) { return false }
  if not is_prose(line)
      or starts_bulleted_item(line, paragraph)
      or starts_labeled_item(line, previous, paragraph, language) {
    return false
  }

  if starts_in_lower_case(line)
      or wrapping.is_full(whole_margin(last_line), previous, line, width) {
    return true
  }

  // However short the line is, its figure isn't cut. But "B." or "2.1" is no part of one.
  is_labeled =
    leading_label(line) is some(label) and (label.has('.') or leading_word(line) != label)
  not is_labeled and figures.runs_on(paragraph, "{wrapping.gap(paragraph, line)}{line}", language)
}

fn is_prose(line: Str) -> Bool {
  not (line.starts_with("#") or line.starts_with("|") or is_table_row(line))
}

// A wrapped line may begin with a figure too, so an item has to follow a stop or another item.
fn starts_labeled_item(line: Str, previous: Str, paragraph: Str, language: Language) -> Bool {
  label = leading_label(line) else return false
  first_word = line.words().first() else line
  if ends_clause(previous) {
    return leading_word(line) != label or not awaits_figure(previous, language)
  }

  first_word.chars.last() is some('.' | ')')
    and ((leading_label(previous) is not none and first_word != line)
      or (leading_label(paragraph) is some(earlier) and is_next_label(earlier, label)))
}

// Whether a text ends with an abbreviation such as "ca." or "No.". "Mio." comes after its figure.
fn awaits_figure(text: Str, language: Language) -> Bool {
  body = text.strip_suffix(".") else return false
  word = unicode.lower(unicode.split_suffix_where(body, unicode.is_letter).1)
  language.is_abbreviation(word, precedes_figure: true) and language.scale_of(word) is none
}

fn is_next_label(earlier: Str, label: Str) -> Bool {
  (ours, theirs) = (
    unicode.split_suffix_where(earlier, c => c.is_digit()),
    unicode.split_suffix_where(label, c => c.is_digit()),
  )
  if (ours.1.to_int(), theirs.1.to_int()) is (some(last), some(next)) {
    return ours.0 == theirs.0 and next - last == 1
  }

  roman_numerals.contains(" {earlier} {label} ".lower_ascii())
    or ((earlier.char_list(), label.char_list()) is ([last], [next]) and Int(next) - Int(last) == 1)
}

// One tab at the end of a line may be there by accident, so it takes a second to make a table.
fn ends_with_empty_cell(line: Str, next: Str) -> Bool {
  line.ends_with("\t") and (line.count("\t") > 1 or ends_with_column_of_figures(next, "\t"))
}

// A wrapped line may begin with a long dash too, so as a bullet that has to follow a stop or
// another item. `paragraph` is the one before the line.
fn starts_bulleted_item(line: Str, paragraph: Str) -> Bool {
  bullet = leading_bullet(line) else return false
  bullet is not '–' | '—' | '−' or ends_clause(paragraph) or leading_bullet(paragraph) == bullet
}

fn leading_bullet(text: Str) -> Char? {
  first = try text.chars.first()
  next = try text[first.utf8_size()..].chars.first()
  if bullets.chars.has(first) and next.is_space() { first } else { none }
}

fn ends_clause(text: Str) -> Bool { text.bytes.last() is some('.' | ':' | ';') }

// Whether a paragraph, with the tabs at its ends, is a table's row.
fn has_cells(paragraph: Str) -> Bool {
  line = unicode.trim(paragraph)
  if line.starts_with("|")
      or paragraph.trim_start().count("\t") >= 2
      or ends_with_column_of_figures(paragraph, "\t") {
    return true
  }

  // Prose has a tab too, after its paragraph's number or by accident at its end.
  (first, rest) = line.cut('\t')
  if rest is none {
    return is_table_row(line) or (paragraph.ends_with("\t") and not ends_clause(line))
  }

  is_table_row(line) and not (leading_label(first) == first and ends_clause(line))
}

fn is_table_row(line: Str) -> Bool {
  has_tabbed_columns(line)
    or ends_with_column_of_figures(line, "  ")
    or (not line.ends_with("|") and ends_with_column_of_figures(line, " | "))
}

// Prose has such gaps too, so the last column that isn't empty or a dash has to be a figure with at
// most a short unit.
fn ends_with_column_of_figures(line: Str, gap: Str) -> Bool {
  columns = line.split_text(gap)
  last =
    columns.find_last_where(column => column.trim() is not "" | "-" | "–" | "—") else return false
  follows_stop = gap == "  "
    and last > 0
    and columns[last - 1].ends_with(".")
    and not columns[last].starts_with(" ")
  columns.size > 1
    and columns[last].chars.any(unicode.is_digit)
    and columns[last].char_list().count(unicode.is_letter) <= 3
    and not follows_stop
}

// A tab that only follows an item's label or bullet doesn't make a table.
fn has_tabbed_columns(line: Str) -> Bool {
  (first, some(rest)) = line.cut('\t') else return false
  is_labeled = leading_label(first) is some(label) and label != first
  is_item = (is_labeled or leading_bullet(line) is not none) and not first.has(' ')
  rest.has('\t') or not is_item
}

fn split_sentences(paragraph: Str, language: Language) -> List<Span> {
  var found = List<Span>(), start: Size = 0
  for end in possible_ends(paragraph) {
    start += unicode.split_prefix_where(paragraph[start..end], c => c.is_space()).0.size
    sentence = unicode.trim(paragraph[start..end])
    if sentence != ""
        and (end == paragraph.size or is_complete(sentence, paragraph[end..], language)) {
      found.push(Span { start, end: start + sentence.size })
      start = end
    }
  }

  found
}

// Each place after a stop and its closing marks where a sentence could begin, and then the end.
fn possible_ends(paragraph: Str) -> List<Size> {
  var ends = List<Size>(), rest = paragraph
  loop {
    (_, from_stop) = unicode.split_prefix_where(rest, c => not is_stop(c))
    stop = from_stop.chars.first() else return ends + [paragraph.size]

    rest = after_footnote_marks(after_closing_marks(from_stop, stop))
    (gap, next) = unicode.split_prefix_where(rest, c => c.is_space())

    // Chinese and Japanese stops are wide, and need no space after them.
    if is_wide(stop) or (gap != "" and not starts_in_lower_case(next)) {
      ends.push(paragraph.size - rest.size)
    }
  }
}

fn is_stop(c: Char) -> Bool {
  c is '.' | '!' | '?' | '…' | '。' | '！' | '？' | '؟' | '۔' | '।' | '։' | '።'
}

fn after_closing_marks(text: Str, stop: Char) -> Str {
  // “ closes a German quotation, but opens a Chinese one.
  (_, rest) = unicode.split_prefix_where(
    text,
    c => is_stop(c) or closing_marks.chars.has(c) or (c == '“' and not is_wide(stop)),
  )

  // French puts a space before its closing quotation mark.
  (_, next) = unicode.split_prefix_where(rest, c => c.is_space())
  if next.strip_prefix("»") is some(later) and (later == "" or later.starts_with(" ")) {
    later
  } else {
    rest
  }
}

// Skips marks such as ¹, [2], [^3] and [4, 5].
fn after_footnote_marks(text: Str) -> Str {
  var rest = unicode.split_prefix_where(text, figures.is_raised_digit).1
  while rest.strip_prefix("[") is some(inside) {
    (_, end) =
      unicode.split_prefix_where(inside, c => c.is_digit() or c is '^' | ',' | ' ' | '-' | '–')
    rest = end.strip_prefix("]") else return rest
  }

  rest
}

// False if the text's last full stop belongs to a label, an initial, an abbreviation or an ordinal.
fn is_complete(text: Str, after: Str, language: Language) -> Bool {
  body = text.strip_suffix(".") else return true
  if not body.trim_chars("#").trim().has(' ') and leading_label(text) is not none { return false }

  (before, word) = unicode.split_suffix_where(body, c => unicode.is_letter(c) or c.is_digit())
  if word.to_u64() is not none {
    return not (language.has_dotted_ordinals() and word.size <= 2 and may_precede_ordinal(before))
  }

  is_contraction = (before.ends_with("'") or before.ends_with("’")) and word is "s" | "t" | "d"
  if is_contraction or is_unit(before, word) { return true }
  if word.char_count() == 1 { return is_letter_of_division(before, word, language) }

  precedes_figure = unicode.trim(after).chars.first() is some(next) and unicode.is_digit(next)
  not language.is_abbreviation(unicode.lower(word), precedes_figure)
}

// Whether a lone letter is like the B of "Annex B" or "Fig. B", and so isn't an initial.
fn is_letter_of_division(before: Str, letter: Str, language: Language) -> Bool {
  (earlier, gap) = unicode.split_suffix_where(before, c => c.is_space())
  (_, word) = unicode.split_suffix_where(earlier.trim_suffix("."), unicode.is_letter)
  gap != "" and letter.chars.all(unicode.is_upper) and language.is_division(unicode.lower(word))
}

// An ordinal starts a word, or follows another as in "14.–19. März".
fn may_precede_ordinal(before: Str) -> Bool {
  (_, gap) = unicode.split_suffix_where(before, c => c.is_space() or c == '(')
  gap != "" or [".–", ".-", "./"].any(link => before.ends_with(link))
}

// Whether `word` is a unit, though it looks like an initial or an abbreviation.
fn is_unit(before: Str, word: Str) -> Bool {
  (_, last) = unicode.split_suffix_where(unicode.trim(before), c => c.is_digit() or c == '/')
  before.ends_with("°") or (last != "" and word is "m" | "mm" | "g" | "t" | "l" | "h" | "s" | "м")
}
