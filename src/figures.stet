// Finds the figures in a sentence, and reads them in its language's notation.
import unicode
import ./characters { is_narrow_letter }
import ./context { Context, Site }
import ./language { Language }
import ./notation { Notation, plain_mark }
import ./signs
import ./value { Digit, Value }

const raised_digits: [Char] = ['⁰', '¹', '²', '³', '⁴', '⁵', '⁶', '⁷', '⁸', '⁹']
pub const times_signs = "×xX·⋅∙*"

// A note writes the value out, which a longer exponent would make too large for memory.
const max_exponent_digits = 3

pub type Reading =
  | number(Value)
  // Digits and marks that aren't a number in this notation, such as 4.1.7 or 31.12.2026. If the
  // last mark could be another notation's decimal mark, `as_decimal` is the value that it gives.
  // That tells 0.05 from 0.5, which have the same parts.
  | compound(parts: List<Value>, as_decimal: Value?)

// `start` and `end` are byte offsets in the sentence. `scale` is the power of ten of a word after
// the figure, such as "million". The reading includes it, in a compound's last part. In a table's
// row, `cell` is the number of cells before the figure's.
pub data Figure {
  start: Size,
  end: Size,
  spelling: Text,
  scale: Int,
  reading: Reading,
  cell: Size = 0,
}

pub fn Figure.without_scale(self) -> Figure {
  reading: Reading = match @reading {
    :number(value) => :number(scaled(value, -@scale))
    :compound(parts, as_decimal) => compound(parts, as_decimal, -@scale)
  }

  Figure { ..self, scale: 0, reading }
}

// The figure as if it had a minus sign. Digits that no notation reads as a number, such as a date,
// stay as they are.
pub fn Figure.as_loss(self) -> Figure {
  reading: Reading = match @reading {
    :number(value) => :number(negative(value))
    :compound(parts, as_decimal) => {
      last_run = unicode.split_suffix_where(@spelling, unicode.is_digit).1
      if as_decimal is none and last_run.char_count() != 3 { return self }
      :compound([negative(parts[0])] + parts[1..], as_decimal.map(negative))
    }
  }

  Figure { ..self, spelling: "-{@spelling.trim_prefix("-")}", reading }
}

// Whether it has thousands, and was written without a mark for them, as a year is.
pub fn Figure.is_ungrouped(self) -> Bool {
  leading_digits(@spelling.trim_prefix("-")).char_count() > 3
}

fn negative(value: Value) -> Value { Value(true, value.digits, value.exponent) }

fn scaled(value: Value, scale: Int) -> Value {
  Value(value.is_negative, value.digits, value.exponent + scale)
}

fn compound(parts: [Value], as_decimal: Value?, scale: Int) -> Reading {
  last = parts.size - 1
  :compound(
    List.filled_by(parts.size, at => scaled(parts[at], if at == last { scale } else { 0 })),
    as_decimal.map(value => scaled(value, scale)),
  )
}

// Runs of digits, with one mark between each two, times ten to the power of `exponent`.
type Numeral { runs: List<List<Digit>> = [], marks: List<Char> = [], exponent: Int = 0 }

// `text` is a sentence, or as much of one as a cell has.
pub fn find(text: Str, language: Language, starts_paragraph: Bool = true) -> List<Figure> {
  notation = language.notation
  var figures = List<Figure>(), digits_start: Size = 0, done: Size = 0
  var reader = context.Reader(starts_paragraph)
  for (at, c) in unicode.char_indices(text) {
    if at < done { continue }
    if not (is_numeric(c) or is_bare_fraction(text, at, c, notation)) { continue }

    var rest = text[at..]
    numeral = take_numeral(edit rest, notation)
    done = text.size - rest.size
    digits = text[at..done]
    Context { minus, scale, .. } =
      reader.read(Site { before: text[..at], digits, after: rest }, language)
    figure = Figure {
      start: minus else at,
      end: done,
      spelling: if minus is none { digits } else { "-{digits}" },
      scale,
      reading: numeral.reading(minus is not none, scale, notation),
    }

    if figures.last() is some(high) and joined_by_myriads(high, figure, text) is some(whole) {
      figures[figures.size - 1] = whole
      reader.extend_back(digits_start)
    } else {
      figures.push(figure)
      digits_start = at
    }
  }

  figures
}

fn is_numeric(c: Char) -> Bool { unicode.is_digit(c) or decimals_of(c) is not none }

// Whether `text` ends with a figure that goes on in `next`, with a word such as "million" or with
// the rest of its myriads. The text may be a long paragraph, so only its last two numbers are read.
pub fn runs_on(text: Str, next: Str, language: Language) -> Bool {
  last = last_number(text) else return false
  var reader = context.Reader(starts_paragraph: false)
  if last_number(last.before) is some(earlier) { _ = reader.read(earlier, language) }

  after = "{last.after}{next}"
  if reader.read(Site { ..last, after }, language).rest.size < next.size { return true }

  last.after != ""
    and last.after.chars.all(is_myriad)
    and find("{last.digits}{after}", language)
      .any(figure => figure.start < last.digits.size + last.after.size < figure.end)
}

// This reads from the end, and so takes the marks of any notation for part of the number.
fn last_number(text: Str) -> Site? {
  (through_digits, after) = unicode.split_suffix_where(text, c => not is_numeric(c))
  if through_digits == "" { return none }

  (_, padded) = unicode.split_suffix_where(
    through_digits,
    c => is_numeric(c) or plain_mark(c) is '.' | ',' | ' ' | '\'',
  )
  digits = unicode.trim(padded)
  Site { before: through_digits.trim_suffix(digits), digits, after }
}

fn is_myriad(c: Char) -> Bool { c is '百' | '千' | '万' | '萬' | '亿' | '億' | '兆' }

// Chinese and Japanese write 12,000 as 1万2000. Returns none if these aren't two such pieces.
fn joined_by_myriads(high: Figure, low: Figure, text: Str) -> Figure? {
  word = text[high.end..low.start]
  if high.scale == 0 or not word.chars.all(is_myriad) { return none }

  (:number(upper), :number(lower)) = (high.reading, low.reading) else return none
  if lower.is_negative { return none }

  zeros = try Size.of(upper.exponent - lower.exponent - lower.digits.size)
  digits = upper.digits + List<Digit>.filled(zeros, 0) + lower.digits
  Figure {
    ..low,
    start: high.start,
    spelling: "{high.spelling}{word}{low.spelling}",
    reading: :number(Value(upper.is_negative, digits, lower.exponent)),
  }
}

// Whether `c`, at `at`, begins a number such as .5, which has no digit before its decimal mark.
fn is_bare_fraction(text: Str, at: Size, c: Char, notation: Notation) -> Bool {
  c == notation.decimal_mark
    and not leading_digits(text[at + c.utf8_size()..]).is_empty()
    and signs.can_start_number(text[..at])
}

fn leading_digits(text: Str) -> Str { unicode.split_prefix_where(text, unicode.is_digit).0 }

fn take_numeral(edit rest: Str, notation: Notation) -> Numeral {
  if take_power_of_ten(edit rest) is some(exponent) { return Numeral { runs: [[1]], exponent } }

  var numeral = take_runs(edit rest, notation)
  if (take_e_exponent(edit rest) else take_times_power(edit rest)) is some(exponent) {
    numeral.exponent = exponent
  }

  numeral
}

fn take_runs(edit rest: Str, notation: Notation) -> Numeral {
  var numeral = Numeral {}
  loop {
    run = leading_digits(rest)
    numeral.runs.push(run.char_list().map(digit_value))
    rest = rest[run.size..]

    if take_fraction(edit rest) is some(decimals) {
      numeral.marks.push(notation.decimal_mark)
      numeral.runs.push(decimals)
      return numeral
    }

    next = rest.chars.first() else return numeral
    after = rest[next.utf8_size()..]

    // After narrow digits, a wide comma is just Chinese punctuation.
    mark = if run.chars.last() is some('０'..='９') { narrow_mark(next) } else { next }
    if not numeral.continues(mark, leading_digits(after).char_count(), notation) { return numeral }
    numeral.marks.push(mark)
    rest = after
  }
}

fn narrow_mark(c: Char) -> Char {
  if c == '．' { '.' } else if c == '，' { ',' } else { c }
}

// Returns the exponent in e-5 or E+3, unless it runs into a letter, as in the French "12e-13e".
fn take_e_exponent(edit rest: Str) -> Int? {
  signed = try after_one_of(rest, "eEｅＥ")
  after_minus = after_one_of(signed, signs.dashes)
  (digits, after) = unicode.split_prefix_where(
    after_minus else (after_one_of(signed, "+＋") else signed),
    unicode.is_digit,
  )
  if not (1 <= digits.char_count() <= max_exponent_digits) { return none }
  if after.chars.first() is some(next) and is_narrow_letter(next) { return none }

  var exponent = 0
  for c in digits.chars { exponent = exponent * 10 + digit_value(c) }
  rest = after
  if after_minus is none { exponent } else { -exponent }
}

// Returns the exponent in " × 10⁶".
fn take_times_power(edit rest: Str) -> Int? {
  var power = after_space(try after_one_of(after_space(rest), times_signs))
  exponent = try take_power_of_ten(edit power)
  rest = power
  exponent
}

fn after_one_of(text: Str, marks: Str) -> Str? {
  first = try text.chars.first()
  if marks.chars.has(first) { text[first.utf8_size()..] } else { none }
}

// Skips just one, since two part a table's columns.
fn after_space(text: Str) -> Str {
  first = text.chars.first() else return text
  if plain_mark(first) == ' ' { text[first.utf8_size()..] } else { text }
}

// Returns the exponent of a power such as 10⁻⁶. After any other number, raised digits are taken for
// a footnote's mark.
fn take_power_of_ten(edit rest: Str) -> Int? {
  raised = try rest.strip_prefix("10")
  (digits, after) =
    unicode.split_prefix_where(after_one_of(raised, "⁻⁺") else raised, is_raised_digit)
  if not (1 <= digits.char_count() <= max_exponent_digits) { return none }

  var exponent = 0
  for c in digits.chars {
    exponent = exponent * 10 + (raised_digits.find(c) else panic("not a raised digit"))
  }

  rest = after
  if raised.starts_with("⁻") { -exponent } else { exponent }
}

pub fn is_raised_digit(c: Char) -> Bool { raised_digits.has(c) }

// Returns the decimals of a sign such as ½, which may follow a space.
fn take_fraction(edit rest: Str) -> List<Digit>? {
  from_sign = after_space(rest)
  sign = try from_sign.chars.first()
  decimals = try decimals_of(sign)
  rest = from_sign[sign.utf8_size()..]
  decimals.char_list().map(digit_value)
}

table decimals_of(sign: Char) -> Str? {
  '⅛'  => "125"
  '¼'  => "25"
  '⅜'  => "375"
  '½'  => "5"
  '⅝'  => "625"
  '¾'  => "75"
  '⅞'  => "875"
  else => none
}

fn digit_value(c: Char) -> Digit { unicode.digit_value(c) else panic("a digit has no value") }

// Whether a mark and this many digits after it are still part of the numeral. A space also
// separates one number from the next, so it has to stand exactly where a group mark would.
fn Numeral.continues(self, mark: Char, digit_count: Int, notation: Notation) -> Bool {
  if plain_mark(mark) == ' ' {
    return notation.is_group_mark(mark)
      and digit_count == 3
      and @runs[0].size <= 3
      and @runs[0].first() != 0
      and plain_mark(@marks.last() else ' ') == ' '
  }

  digit_count > 0
    and (mark is '.' | ',' or mark == notation.decimal_mark or notation.is_group_mark(mark))
}

fn Numeral.reading(self, is_negative: Bool, scale: Int, notation: Notation) -> Reading {
  has_fraction = @marks.last() == notation.decimal_mark
  group_count = if has_fraction { @runs.size - 1 } else { @runs.size }
  if group_count > 1 and not @is_grouped(group_count, notation) {
    parts = List.filled_by(@runs.size, at => Value(is_negative and at == 0, @runs[at], 0))
    return compound(parts, @as_decimal(is_negative), @exponent + scale)
  }

  places = if has_fraction { @runs[group_count].size } else { 0 }
  :number(Value(is_negative, @runs.flat_map(run => run), @exponent + scale - places))
}

// A mark that's used twice, as in a date, is no decimal mark in any notation.
fn Numeral.as_decimal(self, is_negative: Bool) -> Value? {
  last = try @marks.last()
  if @marks.count(mark => mark == last) > 1 { return none }
  Value(is_negative, @runs.flat_map(run => run), -@runs[@marks.size].size)
}

// Whether the first `count` runs are the groups of one whole number.
fn Numeral.is_grouped(self, count: Int, notation: Notation) -> Bool {
  first_mark = plain_mark(@marks[0])
  @marks[..count - 1].all(mark => notation.is_group_mark(mark) and plain_mark(mark) == first_mark)
    and notation.allows_groups(@runs[..count].map(run => run.size))
    and @runs[0].first() != 0
}
