import ./helpers {
  english_numbers, figure_notes, figures_in, french_numbers, german_numbers, readings, values_in,
}

test "the notation decides what a mark means" {
  expect values_in("1,234 and 1.234", english_numbers) == "1234 1234e-3"
  expect values_in("1,234 und 1.234", german_numbers) == "1234e-3 1234"
  expect values_in("1\u{202f}234\u{a0}567,50", french_numbers) == "12345675e-1"
  expect values_in("1’234.5", "1'234.5") == "12345e-1"
  expect values_in("12,34,567 or 1,234,567", "1,23,456.7") == "1234567 1234567"
}

test "punctuation after a number isn't part of it" {
  expect values_in("In 2024, 15 of 1,200.", english_numbers) == "2024 15 1200"
}

test "a space only joins groups of thousands" {
  expect values_in("en 2023 150 cas, 12 34, 1,5 200 et 12 500", french_numbers)
    == "2023 150 12 34 15e-1 200 12500"
  expect values_in("1.200 300", german_numbers) == "1200 300"
  expect values_in("in week 12 300 people", english_numbers) == "12 300"
  expect values_in("100  200", french_numbers) == "100 200"
}

test "what isn't a number in the notation is kept as its parts" {
  expect values_in("4.1.7, 3.2, 0.500 und 31.12.2026", german_numbers)
    == "4|1|7 3|2 0|500 31|12|2026"
  expect values_in("12,34,567", english_numbers) == "12|34|567"
}

test "a fraction needs no zero before it" {
  expect values_in("p < .05, -.5, No.5 and ...7", english_numbers) == "5e-2 -5e-1 5 7"
}

test "digits of any script are read" {
  expect values_in("١٢٫٥ ２０２４", "1٬234٫5") == "125e-1 2024"
}

test "a figure knows its place" {
  [figure] = figures_in("à −1 200,5 m", "xx", french_numbers) else panic("expected one")
  expect (figure.start, figure.end) == (3, 13) and figure.spelling == "-1 200,5"
}

test "a number has the same value in every notation" (whole: i32, thousandths: u16) {
  (group, point) = each((",", "."), (".", ","), (" ", ","), ("'", "."), ("", ","))
  fraction = (thousandths % 1000).zero_pad(3)
  text = "is {Int(whole).with_commas().replace(",", group)}{point}{fraction}."
  digits = "{Int(whole).abs()}{fraction}".char_list().map(digit_value)
  found = figures_in(text, "xx", "1{group}234{point}5").map(figure => figure.reading)
  expect found == [:number(Value(whole < 0, digits, -3))]
}

test "every digit is in exactly one figure" (picks: List<u8>) {
  pieces = ["1", "0", "234", ".", ",", " ", "\u{a0}", "-", "−", "$", "é", "'"]
  text = picks.map(pick => pieces[pick % pieces.size]).join("")
  found = figures_in(text, "xx", each(english_numbers, german_numbers, french_numbers))
  for at, byte in text.bytes {
    if byte.is_digit() {
      expect found.count(figure => figure.start <= at < figure.end) == 1
    }
  }
}

test "what a notation writes reads back the same" (
  is_negative: Bool,
  digits: List<Digit>,
  exponent: i8,
) {
  sample = each(english_numbers, german_numbers, french_numbers)
  notation = Notation.from_sample(sample) else panic("not a sample")
  number = Value(is_negative, digits, exponent)
  expect figures_in(notation.format(number), "xx", sample).map(figure => figure.reading)
    == [:number(number)]
}

test "a number that's written in myriads has the value of all of its pieces" (whole: u32) {
  var text = ""
  for (unit, word) in [(100_000_000, "億"), (10_000, "万"), (1, "")] {
    count = Int(whole) / unit % 10_000
    if count > 0 or (unit == 1 and text == "") { text.add("{count}{word}") }
  }

  expect readings("約{text}人", each("ja", "zh")) == readings("{whole}", "en")
  expect readings("-{text}", "ja") == readings("-{whole}", "en")
}

// Writes each character of `plain` as the one in the same place in `typeset`.
fn respelled(text: Str, plain: Str, typeset: Str) -> Text {
  var changed = Text(text)
  for at, c in plain.char_list() {
    changed = changed.replace("{c}", "{typeset.char_list()[at]}")
  }

  changed
}

test "a number in wide characters has its usual value" (whole: i32, fraction: u8) {
  text = "{Int(whole).with_commas()}.{fraction}"
  expect values_in(respelled(text, "0123456789,.-", "０１２３４５６７８９，．－"), english_numbers)
    == values_in(text, english_numbers)

  // Between narrow digits, a wide comma is punctuation.
  expect values_in("{fraction}，200", english_numbers) == "{fraction} 200"
}

test "a power of ten has its value, and a footnote's mark has none" (power: i8) {
  raised = respelled("{power}", "0123456789-", "⁰¹²³⁴⁵⁶⁷⁸⁹⁻")
  expect readings("10{raised}", "en") == [:number(Value(false, [1], power))]
  text = each("2010", "1.10", "10 m")
  expect values_in("{text}{raised}", english_numbers) == values_in(text, english_numbers)
}

test "a fraction's sign has the value of its decimals" (whole: i32) {
  eighths = each(1..=7)
  sign = "⅛¼⅜½⅝¾⅞".char_list()[eighths - 1]
  digits = Int(whole).with_commas()
  expect values_in("{digits.replace(",", ".")}{each("", " ")}{sign} und {sign}", german_numbers)
    == values_in("{digits}.{eighths * 125} and 0.{eighths * 125}", english_numbers)
}

type Exponent = Int where -999 <= it <= 999

test "a number with an exponent is one exact figure, however it's written" (
  whole: i32,
  fraction: u8,
  exponent: Exponent,
  picks: (u8, u8),
) {
  (group, point) = each((",", "."), (".", ","), (" ", ","), ("'", "."))
  raised = respelled("{exponent}", "0123456789-", "⁰¹²³⁴⁵⁶⁷⁸⁹⁻")
  powers = [
    "e{exponent}",
    "e{exponent}".replace("-", "−"),
    "E{if exponent < 0 { "–" } else { "+" }}{exponent.abs().zero_pad(3)}",
    respelled("e{exponent}", "e0123456789-", "ｅ０１２３４５６７８９－"),
    " × 10{raised}",
    "×10{if exponent < 0 { "" } else { "⁺" }}{raised}",
    "\u{202f}·\u{202f}10{raised}",
    " x 10{raised}",
  ]
  ends = ["", ".", " m", "%", ")", "/l", "以下"]
  number = "{Int(whole).with_commas().replace(",", group)}{point}{fraction.zero_pad(3)}"
  text = "is {number}{powers[picks.0 % powers.size]}{ends[picks.1 % ends.size]}"
  digits = "{Int(whole).abs()}{fraction.zero_pad(3)}".char_list().map(digit_value)
  expect figures_in(text, "xx", "1{group}234{point}5").map(figure => figure.reading)
    == [:number(Value(whole < 0, digits, exponent - 3))]
}

test "what only looks like an exponent is a figure of its own" {
  (text, expected) = each(
    ("12e-13e siècle", "12 13"),
    ("1e55é", "1 55"),
    ("1e1000", "1 1000"),
    ("le 2e 10 mai", "2 10"),
    ("le 2e - 3", "2 3"),
    ("2 × 10", "2 10"),
    ("2 × 100²", "2 100"),
    ("2 × 10¹⁰⁰⁰", "2 10"),
    ("2  ×  10³", "2 1000"),
    ("1e-5-1e-3", "1e-5 1e-3"),
  )
  expect values_in(text, french_numbers) == expected
}

test "1e-5 differs from 1e5, and agrees with its other spellings" {
  original = "The limit is 1e-5 per litre."
  expect figure_notes(original, "de", "Die Grenze ist 1e5 je Liter.")
    == ["≠ has 100.000 where the original has 0,00001"]
  expect figure_notes(original, "de", "Die Grenze ist {each("0,00001", "1,0E-5")} je Liter.") == []
}

test "a number and its power of ten are one figure" {
  original = "The doses were 2 × 10⁶ and 3 × 10⁴ cells."
  expect figure_notes(original, "de", "Die Dosen waren 2 × 10⁴ und 3 × 10⁶ Zellen.")
    == ["≠ has 20.000; 3.000.000 where the original has 2.000.000; 30.000"]
  expect figure_notes(original, "de", "Die Dosen waren 2 Millionen und 30.000 Zellen.") == []
}

test "a French ordinal has no exponent" {
  expect figure_notes("It dates from the 12th-13th century.", "fr", "Il date du 12e-13e siècle.")
    == []
}

test "a number may start at the full stop of the scale before it" {
  expect readings("€5兆.5m", "ja") == readings("5,000,000,000,000.5")
}
