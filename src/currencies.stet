// Finds a currency beside a figure. It isn't compared, but it bears on the figure's sign and scale.
import unicode
import ./characters { is_blank_or_emphasis, is_narrow_letter, split_last }
import ./notation

// README.md lists these too. COP is left out, since COP-28 is a conference.
const currency_names: Set<Text> = Set.of(spelled_currencies.words().map(word => Text(word)))
const spelled_currencies = """
  AED ARS AUD BGN BRL CAD CHF CLP CNY CZK DKK EGP EUR GBP HKD HUF IDR ILS INR ISK JPY KES KRW KWD
  MXN MYR NGN NOK NZD PEN PHP PKR PLN QAR RMB RON RUB SAR SEK SGD THB TRY TWD UAH USD VND ZAR
  kr zł руб
  """

// If `text` ends with a currency and at most one space, as with "€", "US$" or "EUR ", returns
// what's before it, and the currency.
pub fn split_currency(text: Str) -> (Str, Str)? {
  (unspaced, gap) = try split_last(text)
  body = if notation.plain_mark(gap) == ' ' { unspaced } else { text }
  code = unicode.split_suffix_where(body, spells_code)
  (rest, word) = if code.1 != "" {
    code
  } else {
    unicode.split_suffix_where(body, is_narrow_letter)
  }

  if is_currency(word) { (rest, word) } else { none }
}

pub fn ends_with_currency(text: Str) -> Bool { split_currency(text) is not none }

// The currency that `text` starts with, after any blanks and emphasis.
pub fn leading_currency(text: Str) -> Str? {
  (_, body) = unicode.split_prefix_where(text, is_blank_or_emphasis)
  (code, _) = unicode.split_prefix_where(body, spells_code)
  word = if code != "" { code } else { unicode.split_prefix_where(body, is_narrow_letter).0 }
  if is_currency(word) { word } else { none }
}

fn is_currency(word: Str) -> Bool { word.chars.any(is_currency_sign) or currency_names.has(word) }

fn spells_code(c: Char) -> Bool { c is 'A'..='Z' or is_currency_sign(c) }
fn is_currency_sign(c: Char) -> Bool { unicode.category(c) is :currency_symbol }
