// Reads a number's scale: a word such as "million" after it, or the letter of a sum such as $5m.
import unicode
import ./characters {
  closes_bracket, ends_with_blank, is_blank_or_emphasis, leading_letters, opens_bracket,
  trim_end_brackets_and_emphasis,
}
import ./currencies { ends_with_currency, leading_currency }
import ./language { Language }
import ./signs { Lead }

// These only begin like a word for a scale. 千米 is a kilometre.
const not_scales = "千米 千克 千瓦 千卡 千焦 千伏 千赫 千帕 千分 百分 百帕 Bio-"

// Returns the scale of the number between these two texts, as a power of ten. Also returns what's
// left of `after` past the scale and its full stop, as in "Mio.".
pub fn between(before: Str, after: Str, lead: Lead, language: Language) -> (Int, Str) {
  first = next_word(after)
  if scale_of_letter(first.word) is some(scale) {
    // A letter is only a scale in a sum of money, as in $5m or 5 M€. Elsewhere it's a unit.
    is_money = follows_currency(before, after, lead) or leading_currency(first.rest) is not none
    return if is_money { (scale, first.rest.trim_prefix(".")) } else { (0, after) }
  }

  // Words add up, as in "mil millones".
  var total = 0, rest = after, next = first
  while language.scale_of(next.word) is some(scale) and not only_begins_like_scale(rest) {
    total += scale
    rest = next.rest
    next = next_word(rest)
  }

  (total, if total == 0 { rest } else { rest.trim_prefix(".") })
}

table scale_of_letter(word: Str) -> Int? {
  "k"  => 3
  "m"  => 6
  "b"  => 9
  else => none
}

fn only_begins_like_scale(after: Str) -> Bool {
  not_scales.words().any(other => after_gap(after).starts_with(other))
}

// Whether a number belongs to a currency before it, as in $**5**m, £(5m), EUR (5)m and €-5m. The
// end of a range such as €20–25m has the currency of its start.
fn follows_currency(before: Str, after: Str, lead: Lead) -> Bool {
  start = signs.range_start(before, lead) else before.size
  through_sign = trim_end_brackets_and_emphasis(before[..start])
  outside = trim_end_brackets_and_emphasis(signs.trim_end_sign(through_sign))

  // In an aside such as "20 € (5 m)", the bracket follows a blank and is still open at the letter.
  is_aside = opens_bracket_after_blank(outside, before[outside.size..start])
    and not before[start..].chars.any(closes_bracket)
    and not unicode.split_prefix_where(after, is_gap).0.chars.any(closes_bracket)
  ends_with_currency(outside) and not is_aside
}

// `marks` are the sign, brackets and emphasis between `outside` and a number.
fn opens_bracket_after_blank(outside: Str, marks: Str) -> Bool {
  (earlier, from_bracket) = unicode.split_prefix_where(marks, c => not opens_bracket(c))
  from_bracket != "" and (ends_with_blank(outside) or earlier.chars.any(c => c.is_space()))
}

// The word that follows a gap, in lower case, and the text after it.
type NextWord { word: Text, rest: Str }

fn next_word(text: Str) -> NextWord {
  from_word = after_gap(text)
  word = leading_letters(from_word)
  NextWord { word: unicode.lower(word), rest: from_word[word.size..] }
}

// A hyphen may be part of the gap, as in "5-million", but after a blank it's a dash.
fn after_gap(text: Str) -> Str {
  (_, rest) = unicode.split_prefix_where(text, c => is_gap(c) and not c.is_space())
  unicode.split_prefix_where(rest.trim_prefix("-"), is_gap).1
}

// What may stand between a figure and its scale. 30多万 is over 300,000.
fn is_gap(c: Char) -> Bool {
  is_blank_or_emphasis(c) or closes_bracket(c) or c is '+' | '＋' | '多'
}
