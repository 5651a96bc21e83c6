// Tells what the dash before a number is: a minus, a hyphen, a bullet, a subtraction or a range.
import unicode
import ./characters {
  closes_bracket, ends_with_blank, ends_with_digit, is_blank_or_emphasis, is_direction_mark,
  is_emphasis, is_wide, last_char, split_last, trim_end_blanks, trim_end_brackets_and_emphasis,
}
import ./currencies { ends_with_currency, leading_currency, split_currency }
import ./spans { Span }

// Any of these may be a minus. A long dash may not.
pub const dashes = "−-‐‑–－"
const typeset_minus: Char = '−'

const quotation_marks = "\"'“”„‘’‚«»‹›*_`"
const opening_marks = `([{=<>≤≥:;,/~≈|±+–—…^`
const wide_units = "年月日時时分歳岁百千万億亿円元人度％"

// What a number comes after: the start of its paragraph, an earlier figure of its sentence and
// cell, or neither. That figure's bytes start after its sign, and end after its scale.
pub type Lead = paragraph_start | figure(Span) | neither

// Returns where a number's minus is, if `before` ends with one, as in -5 or -US$5. `after` follows
// the number and its scale.
pub fn find_minus(before: Str, after: Str, lead: Lead) -> Size? {
  dash = try Dash.before_sum(before)
  is_minus = dash.looks_like_minus()
    and not dash.is_bullet(lead)
    and not dash.is_subtraction(lead)
    and not dash.is_range_of_money(lead, after)
  if is_minus { dash.before.size } else { none }
}

// `before` is the text up to the dash. It `is_spaced` if blanks follow it.
type Dash { before: Str, is_typeset: Bool, is_spaced: Bool }

fn Dash.at_end(text: Str) -> Dash? {
  (before, last) = try split_last(trim_end_blanks(text))
  if not dashes.chars.has(last) { return none }
  Dash { before, is_typeset: last == typeset_minus, is_spaced: ends_with_blank(text) }
}

// A currency may stand between a dash and its number.
fn Dash.before_sum(text: Str) -> Dash? { Dash.at_end(split_currency(text)?.0 else text) }

// Whether it's a minus as far as the characters beside it show, whatever its number's lead is.
fn Dash.looks_like_minus(self) -> Bool {
  (@is_typeset or not @is_spaced) and not @is_plus_or_minus() and not @is_hyphen()
}

// As in +-5 or +/-5.
fn Dash.is_plus_or_minus(self) -> Bool { @before.ends_with("+") or @before.ends_with("+/") }

// Whether it's joined to a word or a number, as in COVID-19 or 10-15. A currency is no such word.
fn Dash.is_hyphen(self) -> Bool {
  if @touches_currency() { return false }

  match last_char(@before) {
    // A direction mark parts a dash from a word, but not from a number.
    some(last) if is_direction_mark(last) => ends_with_digit(trim_end_quotes(@before))
    // A typeset minus never joins a word to a number, so it counts in x−5.
    some(last) if @is_typeset and unicode.is_letter(last) => false
    else => not is_opening(@before)
  }
}

// As in €-5.
fn Dash.touches_currency(self) -> Bool {
  joined = trim_end_quotes(@before)
  not ends_with_blank(joined) and ends_with_currency(joined)
}

// As in the paragraph "− 5 pumps", even if it's quoted.
fn Dash.is_bullet(self, lead: Lead) -> Bool {
  @is_spaced and lead is :paragraph_start and @before.chars.all(c => c.is_space() or c == '>')
}

// As in 10 − 5.
fn Dash.is_subtraction(self, lead: Lead) -> Bool { @is_spaced and ends_with_figure(@before, lead) }

// As in 5 €-10 € or 5 € − 10 €, but not in 5 € -10 € or "in 2024 €-5".
fn Dash.is_range_of_money(self, lead: Lead, after: Str) -> Bool {
  (@is_spaced and repeats_currency(@before, after, lead))
    or (@touches_currency() and repeats_currency(trim_end_quotes(@before), after, lead))
}

// Whether `before` ends with a figure and a currency, and `after` starts with that currency. Either
// may have letters that the other lacks, as US$ and M€ do.
fn repeats_currency(before: Str, after: Str, lead: Lead) -> Bool {
  (earlier, currency) = split_currency(trim_end_blanks_and_emphasis(before)) else return false
  ends_with_figure(earlier, lead)
    and leading_currency(after) is some(other)
    and (other.ends_with(currency) or currency.ends_with(other))
}

fn ends_with_figure(text: Str, lead: Lead) -> Bool {
  lead is :figure(figure) and trim_end_blanks_and_emphasis(text).size <= figure.end
}

// If `before` ends with a figure and any dash, with no blanks, returns where that figure's digits
// start. The next number may have a sign of its own, as in -5–+3.
pub fn range_start(before: Str, lead: Lead) -> Size? {
  :figure(figure) = lead else return none
  between = try before.slice(figure.end, before.size)
  link = unicode.split_prefix_where(
    trim_end_brackets_and_emphasis(between),
    c => is_emphasis(c) or closes_bracket(c) or c == '`' or is_direction_mark(c),
  ).1
  is_joined = match link.char_list() {
    [dash] => is_any_dash(dash)
    [dash, sign] => is_any_dash(dash) and (dashes.chars.has(sign) or is_plus(sign))
    else => false
  }

  if is_joined { figure.start } else { none }
}

fn is_any_dash(c: Char) -> Bool {
  c == typeset_minus or unicode.category(c) is :dash_punctuation
}

fn is_plus(c: Char) -> Bool { c is '+' | '＋' | '±' }

// Drops a plus, ± or what looks like a minus from the end, with any blanks after it. The lead
// doesn't matter, since the m of "5 €-10m" counts whether that dash is a sign or makes a range.
pub fn trim_end_sign(text: Str) -> Str {
  if Dash.at_end(text) is some(dash) and dash.looks_like_minus() { return dash.before }

  (rest, last) = split_last(trim_end_blanks(text)) else return text
  if is_plus(last) { rest } else { text }
}

// Whether a decimal mark after `before` can start a number such as .5. It can after a subtraction
// or a bullet as well as after a minus, so the lead doesn't matter.
pub fn can_start_number(before: Str) -> Bool {
  is_opening(before) or (Dash.before_sum(before) is some(dash) and dash.looks_like_minus())
}

// Whether something new begins after `before`, and doesn't just carry on a word or a range.
fn is_opening(before: Str) -> Bool {
  text = trim_end_quotes(before)
  last = last_char(text) else return true
  if last.is_space() { return true }

  // The point in "kr.500" belongs to the abbreviation.
  if split_currency(text) is some((earlier, _)) and not unicode.is_lower(last) {
    return not ends_with_digit(trim_end_blanks(earlier))
  }

  // A word may end at any wide character, but 3年-5年 is a range.
  (before_unit, _) = unicode.split_suffix_where(text, c => wide_units.chars.has(c))
  opening_marks.chars.has(last) or (is_wide(last) and not ends_with_digit(before_unit))
}

// A mark that opens a quotation in one language closes it in another, so what's before it decides.
// The same goes for Markdown's marks and for direction marks, which are dropped too.
fn trim_end_quotes(text: Str) -> Str {
  unicode.split_suffix_where(text, c => quotation_marks.chars.has(c) or is_direction_mark(c)).0
}

fn trim_end_blanks_and_emphasis(text: Str) -> Str {
  unicode.split_suffix_where(text, is_blank_or_emphasis).0
}
