// Accounts write a loss in round brackets, as in (1,200) or £(1.2)m.
import unicode
import ./characters { closes_bracket, opens_bracket }
import ./currencies { leading_currency }
import ./language { Language }
import ./scales

// Besides currencies' signs and names, these may stand with a loss in brackets.
const loss_units = "% ％ 円 元 kr. руб."

// Whether the texts around a figure make it a loss. They have to be just brackets, with at most a
// scale and a currency or percent sign. Asterisks may stand around it for emphasis, or after it for
// a footnote.
pub fn is_bracketed(before: Str, after: Str, language: Language) -> Bool {
  // These stop at any other figure, so that a cell with many isn't read through for each.
  (opening, inner_left) =
    unicode.split_suffix_where(before, c => not opens_bracket(c) and not unicode.is_digit(c))
  (_, closing) =
    unicode.split_prefix_where(after, c => not closes_bracket(c) and not unicode.is_digit(c))
  outer_left = (opening.strip_suffix("(") else opening.strip_suffix("（")) else return false
  outer_right = (closing.strip_prefix(")") else closing.strip_prefix("）")) else return false

  // A loss fills a cell that isn't its row's first, so nothing leads up to it.
  (_, rest) = scales.between(before, after, :neither, language)

  // The scale may end inside the brackets or after them.
  (unit, end) = if rest.size >= closing.size {
    (rest[..rest.size - closing.size], outer_right)
  } else {
    ("", rest)
  }

  units = [outer_left, inner_left, unit, end]
    .map(text => unicode.trim_where(text, c => c.is_space() or c == '*'))
    .filter(text => text != "")
  units.size <= 1
    and units.all(each => loss_units.words().has(each) or leading_currency(each) == each)
    and (after.has('*') or not before.has('*'))
}
