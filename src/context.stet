// What the text around a figure says of its value: a minus sign, brackets, or a word such as
// "million".
import unicode
import ./characters {
  closes_bracket, ends_with_blank, is_blank_or_emphasis, leading_letters, opens_bracket,
  trim_end_brackets_and_emphasis,
}
import ./currencies { ends_with_currency, leading_currency }
import ./language
import ./signs { Lead }

// Besides currencies' signs and names, these may stand with a loss in brackets.
const loss_units = "% ％ 円 元 kr. руб."

// These only begin like a word for a scale. 千米 is a kilometre.
const not_scales = "千米 千克 千瓦 千卡 千焦 千伏 千赫 千帕 千分 百分 百帕 Bio-"

// Returns the scale of a figure that stands between these two texts, and what's left of `after`
// past that and its full stop, as in "Mio.". Words add up, as in "mil millones".
pub fn scale_between(
  before: Str,
  after: Str,
  lead: Lead,
  language: language.Language,
) -> (Int, Str) {
  var scale = 0, rest = after
  loop {
    (word, later) = next_word(rest)

    // One letter is only a scale in a sum of money, as in $5m or 5 M€. Elsewhere it's a unit.
    if scale == 0 and ["k", "m", "b"].find(word) is some(at) {
      is_money = follows_currency(before, rest, lead) or leading_currency(later) is not none
      if is_money { (scale, rest) = (3 * (at + 1), later) }
      break
    }

    if not_scales.words().any(other => after_gap(rest).starts_with(other)) { break }

    scale += language.scale_of(word) else break
    rest = later
  }

  (scale, if scale == 0 { rest } else { rest.trim_prefix(".") })
}

// Whether a figure belongs to a currency before it, as in $**5**m, £(5m), EUR (5)m and €-5m, but
// not in "20 € (5 m)". The end of a range such as €20–25m has the currency of its start.
fn follows_currency(before: Str, after: Str, lead: Lead) -> Bool {
  start = signs.range_start(before, lead) else before.size
  through_sign = trim_end_brackets_and_emphasis(before[..start])
  outside = trim_end_brackets_and_emphasis(signs.trim_end_sign(through_sign))
  (marks, bracketed) =
    unicode.split_prefix_where(before[outside.size..start], c => not opens_bracket(c))
  is_aside = bracketed != ""
    and (ends_with_blank(outside) or marks.chars.any(c => c.is_space()))
    and not before[start..].chars.any(closes_bracket)
    and not unicode.split_prefix_where(after, is_gap).0.chars.any(closes_bracket)
  not is_aside and ends_with_currency(outside)
}

// Returns the word that follows a gap, in lower case, and the text after it.
fn next_word(text: Str) -> (Text, Str) {
  rest = after_gap(text)
  word = leading_letters(rest)
  (unicode.lower(word), rest[word.size..])
}

// A hyphen may be part of the gap, as in "5-million", but after a blank it's a dash.
fn after_gap(text: Str) -> Str {
  (_, rest) = unicode.split_prefix_where(text, c => is_gap(c) and not c.is_space())
  unicode.split_prefix_where(rest.trim_prefix("-"), is_gap).1
}

// What may stand between a figure and its scale. 30多万 is over 300,000.
fn is_gap(c: Char) -> Bool {
  is_blank_or_emphasis(c) or closes_bracket(c) or c is '+' | '＋' | '多'
}

// Whether the texts around a figure are just brackets, with at most a scale and a currency or
// percent sign. Asterisks may stand around it for emphasis, or after it for a footnote.
pub fn are_brackets(before: Str, after: Str, language: language.Language) -> Bool {
  // These stop at any other figure, so that a cell with many isn't read through for each.
  (opening, inner_left) =
    unicode.split_suffix_where(before, c => not opens_bracket(c) and not unicode.is_digit(c))
  (_, closing) =
    unicode.split_prefix_where(after, c => not closes_bracket(c) and not unicode.is_digit(c))
  outer_left = (opening.strip_suffix("(") else opening.strip_suffix("（")) else return false
  outer_right = (closing.strip_prefix(")") else closing.strip_prefix("）")) else return false

  // The scale may end inside the brackets or after them.
  (_, rest) = scale_between(before, after, :neither, language)
  (unit, end) = if rest.size >= closing.size {
    (rest[..rest.size - closing.size], outer_right)
  } else {
    ("", rest)
  }

  units = [outer_left, inner_left, unit, end]
    .map(text => unicode.trim_where(text, c => c.is_space() or c == '*'))
    .filter(text => text != "")
  units.size <= 1
    and units.all(each => loss_units.words().has(each) or leading_currency(each) == each)
    and (after.has('*') or not before.has('*'))
}
