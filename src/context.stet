// What the text around a figure says of its value: a minus sign, brackets, or a word such as
// "million".
import unicode
import ./characters {
  closes_bracket, ends_with_blank, ends_with_digit, is_blank_or_emphasis, is_direction_mark,
  is_emphasis, is_wide, leading_letters, opens_bracket, split_last,
}
import ./currencies { ends_with_currency, leading_currency, split_currency }
import ./language

pub const dashes = "−-‐‑–－"

const quotation_marks = "\"'“”„‘’‚«»‹›*_`"
const opening_marks = `([{=<>≤≥:;,/~≈|±+–—…^`
const wide_units = "年月日時时分歳岁百千万億亿円元人度％"

// Besides currencies' signs and names, these may stand with a loss in brackets.
const other_signs = "% ％ 円 元 kr. руб."

// These only begin like a word for a scale. 千米 is a kilometre.
const not_scales = "千米 千克 千瓦 千卡 千焦 千伏 千赫 千帕 千分 百分 百帕 Bio-"

// Returns the scale of a figure that stands between these two texts, and what's left of `after`
// past that and its full stop, as in "Mio.". Words add up, as in "mil millones".
pub fn scale_between(
  before: Str,
  after: Str,
  lead: Lead,
  language: language.Language,
) -> (Int, Str) {
  var scale = 0, rest = after
  loop {
    (word, later) = next_word(rest)

    // One letter is only a scale in a sum of money, as in $5m or 5 M€. Elsewhere it's a unit.
    if scale == 0 and ["k", "m", "b"].find(word) is some(at) {
      is_money = follows_currency(before, rest, lead) or leading_currency(later) is not none
      if is_money { (scale, rest) = (3 * (at + 1), later) }
      break
    }

    if not_scales.words().any(other => after_gap(rest).starts_with(other)) { break }

    scale += language.scale_of(word) else break
    rest = later
  }

  (scale, if scale == 0 { rest } else { rest.trim_prefix(".") })
}

// Whether a figure belongs to a currency before it, as in $**5**m, £(5m), EUR (5)m and €-5m, but
// not in "20 € (5 m)". The end of a range such as €20–25m has the currency of its start.
fn follows_currency(before: Str, after: Str, lead: Lead) -> Bool {
  start = range_start(before, lead) else before.size
  outside = unmarked(unsigned(unmarked(before[..start])))
  (marks, bracketed) =
    unicode.split_prefix_where(before[outside.size..start], c => not opens_bracket(c))
  is_aside = bracketed != ""
    and (ends_with_blank(outside) or marks.chars.any(c => c.is_space()))
    and not before[start..].chars.any(closes_bracket)
    and not unicode.split_prefix_where(after, is_gap).0.chars.any(closes_bracket)
  not is_aside and ends_with_currency(outside)
}

// If `before` ends with a figure and a dash, with no blanks, returns where that figure's digits
// start. The next number may have a sign of its own, as in -5–+3.
fn range_start(before: Str, lead: Lead) -> Size? {
  :figure(start, end) = lead else return none
  between = try before.slice(end, before.size)
  link = unicode.split_prefix_where(
    unmarked(between),
    c => is_emphasis(c) or closes_bracket(c) or c == '`' or is_direction_mark(c),
  ).1
  is_joined = match link.char_list() {
    [dash] => is_any_dash(dash)
    [dash, sign] => is_any_dash(dash) and (dashes.chars.has(sign) or is_plus(sign))
    else => false
  }

  if is_joined { start } else { none }
}

fn is_any_dash(c: Char) -> Bool { c == '−' or unicode.category(c) is :dash_punctuation }
fn is_plus(c: Char) -> Bool { c is '+' | '＋' | '±' }

fn unmarked(text: Str) -> Str {
  unicode.split_suffix_where(text, c => is_emphasis(c) or opens_bracket(c)).0
}

// Drops a minus, a plus or ± from the end, with any blanks after it.
fn unsigned(text: Str) -> Str {
  (signed, _) = unicode.split_suffix_where(text, c => c.is_space())
  (rest, last) = split_last(signed) else return text
  if is_plus(last) or minus_sign(text, "", :other) == rest.size { rest } else { text }
}

// Returns the word that follows a gap, in lower case, and the text after it.
fn next_word(text: Str) -> (Text, Str) {
  rest = after_gap(text)
  word = leading_letters(rest)
  (unicode.lower(word), rest[word.size..])
}

// A hyphen may be part of the gap, as in "5-million", but after a blank it's a dash.
fn after_gap(text: Str) -> Str {
  (_, rest) = unicode.split_prefix_where(text, c => is_gap(c) and not c.is_space())
  unicode.split_prefix_where(rest.trim_prefix("-"), is_gap).1
}

// What may stand between a figure and its scale. 30多万 is over 300,000.
fn is_gap(c: Char) -> Bool {
  is_blank_or_emphasis(c) or closes_bracket(c) or c is '+' | '＋' | '多'
}

// The last thing before a figure that can make its dash something other than a sign: the start of
// its paragraph, or another figure of its sentence and cell. That one starts after its sign, and
// ends after its scale.
pub type Lead = paragraph_start | figure(start: Size, end: Size) | other

// Returns where the minus sign is, if `before` ends with one, as in -5 or -US$5. The dash in 10-15,
// COVID-19 or +/-5 isn't one. `after` follows the figure and its scale.
pub fn minus_sign(before: Str, after: Str, lead: Lead) -> Size? {
  (signed, blanks) =
    unicode.split_suffix_where(split_currency(before)?.0 else before, c => c.is_space())
  (rest, dash) = try split_last(signed)
  if not dashes.chars.has(dash) { return none }
  if rest.ends_with("+") or rest.ends_with("+/") { return none }
  if blanks != ""
      and (dash != '−'
        or is_bullet(rest, lead)
        or ends_with_figure(rest, lead)
        or is_range_of_money(rest, after, lead)) {
    return none
  }

  joined = unquoted(rest)
  last = split_last(rest)?.1 else ' '
  is_sign = if not ends_with_blank(joined) and ends_with_currency(joined) {
    not is_range_of_money(joined, after, lead)
  } else if is_direction_mark(last) {
    not ends_with_digit(joined)
  } else {
    // A typeset minus sign never joins a word to a number, so it counts in x−5.
    (dash == '−' and unicode.is_letter(last)) or is_opening(rest)
  }

  if is_sign { rest.size } else { none }
}

fn is_bullet(before_dash: Str, lead: Lead) -> Bool {
  lead is :paragraph_start and before_dash.chars.all(c => c.is_space() or c == '>')
}

fn ends_with_figure(text: Str, lead: Lead) -> Bool {
  lead is :figure(_, end) and unpadded(text).size <= end
}

fn unpadded(text: Str) -> Str { unicode.split_suffix_where(text, is_blank_or_emphasis).0 }

// 5 €-10 € is a range, but "in 2024 €-5" isn't. Either currency may have letters that the other
// lacks, as US$ and M€ do.
fn is_range_of_money(before_dash: Str, after: Str, lead: Lead) -> Bool {
  (earlier, currency) = split_currency(unpadded(before_dash)) else return false
  ends_with_figure(earlier, lead)
    and leading_currency(after) is some(other)
    and (other.ends_with(currency) or currency.ends_with(other))
}

// Whether the texts around a figure are just brackets, with at most a scale and a currency or
// percent sign. Asterisks may stand around it for emphasis, or after it for a footnote.
pub fn are_brackets(before: Str, after: Str, language: language.Language) -> Bool {
  // These stop at any other figure, so that a cell with many isn't read through for each.
  (opening, inner_left) =
    unicode.split_suffix_where(before, c => not opens_bracket(c) and not unicode.is_digit(c))
  (_, closing) =
    unicode.split_prefix_where(after, c => not closes_bracket(c) and not unicode.is_digit(c))
  outer_left = (opening.strip_suffix("(") else opening.strip_suffix("（")) else return false
  outer_right = (closing.strip_prefix(")") else closing.strip_prefix("）")) else return false

  // The scale may end inside the brackets or after them.
  (_, rest) = scale_between(before, after, :other, language)
  (unit, end) = if rest.size >= closing.size {
    (rest[..rest.size - closing.size], outer_right)
  } else {
    ("", rest)
  }

  signs = [outer_left, inner_left, unit, end]
    .map(text => unicode.trim_where(text, c => c.is_space() or c == '*'))
    .filter(text => text != "")
  signs.size <= 1
    and signs.all(sign => other_signs.words().has(sign) or leading_currency(sign) == sign)
    and (after.has('*') or not before.has('*'))
}

// Whether a number could begin after `before`, and not just carry on a word or a range.
pub fn is_opening(before: Str) -> Bool {
  text = unquoted(before)
  (_, last) = split_last(text) else return true
  if last.is_space() { return true }

  // The point in "kr.500" belongs to the abbreviation.
  if split_currency(text) is some((earlier, _)) and not unicode.is_lower(last) {
    return not ends_with_digit(unicode.trim(earlier))
  }

  // Wide characters belong to scripts that don't put spaces between words, but 3年-5年 is a range.
  (before_unit, _) = unicode.split_suffix_where(text, c => wide_units.chars.has(c))
  opening_marks.chars.has(last) or (is_wide(last) and not ends_with_digit(before_unit))
}

// A mark that opens a quotation in one language closes it in another, so what's before it decides.
// It's the same with a mark that's invisible.
fn unquoted(text: Str) -> Str {
  unicode.split_suffix_where(text, c => quotation_marks.chars.has(c) or is_direction_mark(c)).0
}
