import ./helpers { all_notes, english_numbers, french_numbers, german_numbers, readings, values_in }

test "a minus sign counts, and a hyphen doesn't" {
  expect values_in("-5, (−2.5), –3, -$4 and $-6", english_numbers) == "-5 -25e-1 -3 -4 -6"
  expect values_in("10-15, 2020–21, COVID-19, 5%-6%, 7 - 8, a - 9", english_numbers)
    == "10 15 2020 21 19 5 6 7 8 9"
  expect values_in("5 €-10 €, 3.-5. Mai", german_numbers) == "5 10 3 5"
  expect values_in("es waren 2020 -5 Grad oder\u{a0}-6", german_numbers) == "2020 -5 -6"
  expect values_in("气温为-5度", english_numbers) == "-5"
}

test "a minus sign counts after any punctuation and before any currency, but not in a range" {
  (text, expected) = each(
    ("a balance of -US$5", "-5"),
    ("it read '-5'", "-5"),
    ("2020年-2021年", "2020 2021"),
    ("10−15 days", "10 15"),
  )
  expect values_in(text, english_numbers) == expected
}

test "a dash is a minus sign wherever it isn't joined to a word or a number" (picks: (u8, u8, u8)) {
  contexts = ["", "at ", "为", "为“"].map(text => Text(text))
    + `([{;,:/=|—≤≥`.char_list().map(mark => "a{mark}")
    + `'"‘‚“”„«»*_`.char_list().map(quote => "a {quote}")
  currencies = ["", "$", "€ ", "US$", "R$\u{a0}", "EUR ", "CHF"]
  dashes = ["-", "–", "‑", "‐", "−", "－"]
  context = contexts[picks.0 % contexts.size]
  amount = "{currencies[picks.1 % currencies.size]}5"
  expect values_in("{context}{dashes[picks.2 % dashes.size]}{amount}", english_numbers) == "-5"
  expect values_in("{context}{amount}", english_numbers) == "5"
}

test "a dash that's joined to a word or a plus sign is no minus sign" {
  before = each("COVID", "„COVID“", "\"COVID\"", "**COVID**", "3 km", "3年", "+", "+/")
  expect values_in("{before}{each("-", "–", "－")}19", english_numbers).words().last() == "19"
}

test "a minus counts in a power, and before a wide currency sign" {
  expect all_notes("The limit is 2 x 10^-5 grams.", "de", "Die Grenze ist 2 x 10^5 Gramm.")
    == ["≠ has 5 where the original has -5"]
  expect all_notes("The balance was -¥500.", "ja", "残高は-￥500でした。") == []
}

const invisible_marks =
  "\u{200e}\u{200f}\u{61c}\u{202a}\u{202b}\u{202c}\u{202d}\u{202e}\u{2066}\u{2067}\u{2068}\u{2069}"

test "a minus is kept after any mark that can open a number, with any currency" (
  amount: u16,
  pick: u8,
) {
  sign = ["-", "–", "−", "− ", "−\u{a0}", "−\u{202f}  "][pick % 6]
  sum = "{["", "$", "HKD ", "kr\u{a0}", "￥"][pick / 6 % 5]}{amount}.5"
  starts: List<Text> = ["Xy ", "Xy (", "Xy^", "Xy^(", "Xy `", "Xy **", "Xy. ", "Xy = ", "残高は"]
  for start in starts + invisible_marks.char_list().flat_map(c => ["Xy {c}", "Xy{c}"]) {
    text = "{start}{sign}{sum} in all."
    expect (text, readings(text)) == (text, readings("-{amount}.5"))
  }
}

test "digits that aren't a number in their notation keep their minus sign" (
  millions: u8,
  units: u16,
) {
  (first, last) = (Int(millions) + 1, (units % 1000).zero_pad(3))
  (digits, sample) = each(
    ("{first},200,{last}", german_numbers),
    ("{first},200.{last}", french_numbers),
    ("{first}.200.{last}", english_numbers),
  )
  expect values_in("{each("-", "−", "-$")}{digits}", sample) == "-{first}|200|{units % 1000}"
}

test "a dash that's joined to a number, even by its unit, makes a range" {
  unit = each("", ".", "%", " %", "°", "'", "\"", "€", " €", "％", "-")
  text = "3{unit}{each("-", "–", "−", "－")}{each("", "$", "EUR ")}5"
  expect values_in("{text}{unit}", english_numbers) == "3 5"

  // A currency has to follow both numbers.
  expect values_in(text, english_numbers) == if unit.ends_with("€") { "3 -5" } else { "3 5" }
}

test "a backtick or a direction mark doesn't turn a range into a minus" {
  for c in "`{invisible_marks}".chars { expect readings("Xy {c}10{c}-15.") == readings("10, 15") }
}

test "a dash after a figure and a currency is a minus, unless it makes a range" {
  expect all_notes(
    "The result was in 2024 €-5 million.",
    "de",
    "Das Ergebnis war 2024 rund 5 Mio. €.",
  ) == ["≠ has 5.000.000 where the original has -5.000.000"]
  expect all_notes("It costs 5 to 10 euros.", "de", "Es kostet 5 €-10 €.") == []
}

test "only the same currency after both numbers makes a range of them" (
  low: u16,
  high: u16,
  pick: u8,
) {
  (currency, gap) = (each("€", "$", "US$", "CHF"), each("", " ", "\u{a0}"))
  (dash, scale) = (dashes.char_list()[pick % 6], ["", " million", " Mio."][pick / 6 % 3])
  start = "In {low}{gap}{currency}{dash}{high}{scale}"
  expect readings("{start}{if scale == "" { gap } else { " " }}{currency} net", "de")
    == readings("{low} bis {high}{scale}", "de")
  for end in ["", " net", " £", " or 3 {currency}"] {
    expect readings("{start}{end}", "de") == readings("{low} und -{high}{scale}{end}", "de")
  }
}

test "a typeset minus counts with a blank after it" {
  french = "Le résultat était de −{each(" ", "\u{a0}", "\u{202f}")}5,2 points."
  expect all_notes("The result was 5.2 points.", "fr", french)
    == ["≠ has -5,2 where the original has 5,2"]
  expect all_notes("The result was -5.2 points.", "fr", french) == []
}

test "a difference or a range with blanks has no minus" {
  expect all_notes("The gap is 10 minus 5 points.", "fr", "L'écart est de 10 − 5 points.") == []
  expect all_notes("Some 20 to 30 people came.", "de", "Es kamen etwa 20 – 30 Leute.") == []
}

test "with a blank after it, only a typeset minus is a sign, and not as a bullet or after a figure" {
  (form, values) = each(
    ("D5 pumps", "5"),
    ("  D5 pumps", "5"),
    ("> D5 pumps", "5"),
    ("D5 pumps\t7\t8", "5, 7, 8"),
    ("It is 10 D5, 10D5, ½ D5 or 10³ D5.", "10, 5, 10, 5, 0.5, 5, 1000, 5"),
    ("It is 10 million D5 million, or 10 € D5 €.", "10000000, 5000000, 10, 5"),
    ("Net\tD\t5", "5"),
    ("It was 10. D5 came next.", "10, S5"),
    ("Net\t10\tD5", "10, S5"),
    ("\tD5\t7", "S5, 7"),
    ("| D5 | 7 |", "S5, 7"),
  )
  for dash in dashes.chars {
    text = form.replace("D", "{dash} ")
    expect (text, readings(text))
      == (text, readings(values.replace("S", if dash == '−' { "-" } else { "" })))
  }
}

test "a list whose bullets are typeset minus signs has no negative figures" {
  item = "− 5 pumps for the dyke along the river at Selby{each("", ",", ";")}\n"
  expect readings("The town council asks for all of the following:\n{item}{item}")
    == readings("5, 5")
}
