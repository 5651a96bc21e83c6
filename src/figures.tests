import ./language { Language }

const english = "1,234.5"
const german = "1 234.567,8"
const french = "1 234,5"

fn figures_in(text: Str, sample: Str) -> List<Figure> {
  find(text, Language.find("xx", Notation.from_sample(sample)) else panic("not a sample"))
}

fn shown(value: Value) -> Text {
  sign = if value.is_negative { "-" } else { "" }
  digits = value.digits.map(digit => "{digit}").join("").pad_start(1, '0')
  if value.exponent < 0 { return "{sign}{digits}e{value.exponent}" }
  "{sign}{digits}{"0".repeat(value.exponent)}"
}

fn read(text: Str, sample: Str) -> Text {
  figures_in(text, sample)
    .map(figure => match figure.reading {
      :number(value) => shown(value)
      :compound(parts, _) => parts.map(shown).join("|")
    })
    .join(" ")
}

test "the notation decides what a mark means" {
  expect read("1,234 and 1.234", english) == "1234 1234e-3"
  expect read("1,234 und 1.234", german) == "1234e-3 1234"
  expect read("1\u{202f}234\u{a0}567,50", french) == "12345675e-1"
  expect read("1’234.5", "1'234.5") == "12345e-1"
  expect read("12,34,567 or 1,234,567", "1,23,456.7") == "1234567 1234567"
}

test "punctuation after a number isn't part of it" {
  expect read("In 2024, 15 of 1,200.", english) == "2024 15 1200"
}

test "a space only joins groups of thousands" {
  expect read("en 2023 150 cas, 12 34, 1,5 200 et 12 500", french)
    == "2023 150 12 34 15e-1 200 12500"
  expect read("1.200 300", german) == "1200 300"
  expect read("in week 12 300 people", english) == "12 300"
  expect read("100  200", french) == "100 200"
}

test "what isn't a number in the notation is kept as its parts" {
  expect read("4.1.7, 3.2, 0.500 und 31.12.2026", german) == "4|1|7 3|2 0|500 31|12|2026"
  expect read("12,34,567", english) == "12|34|567"
}

test "a minus sign counts, and a hyphen doesn't" {
  expect read("-5, (−2.5), –3, -$4 and $-6", english) == "-5 -25e-1 -3 -4 -6"
  expect read("10-15, 2020–21, COVID-19, 5%-6%, 7 - 8, a - 9", english)
    == "10 15 2020 21 19 5 6 7 8 9"
  expect read("5 €-10 €, 3.-5. Mai", german) == "5 10 3 5"
  expect read("es waren 2020 -5 Grad oder\u{a0}-6", german) == "2020 -5 -6"
  expect read("气温为-5度", english) == "-5"
}

test "a fraction needs no zero before it" {
  expect read("p < .05, -.5, No.5 and ...7", english) == "5e-2 -5e-1 5 7"
}

test "digits of any script are read" { expect read("١٢٫٥ ２０２４", "1٬234٫5") == "125e-1 2024" }

test "a figure knows its place" {
  [figure] = figures_in("à −1 200,5 m", french) else panic("expected one")
  expect (figure.start, figure.end) == (3, 13) and figure.spelling == "-1 200,5"
}

test "a number has the same value in every notation" (whole: i32, thousandths: u16) {
  (group, point) = each((",", "."), (".", ","), (" ", ","), ("'", "."), ("", ","))
  fraction = (thousandths % 1000).zero_pad(3)
  text = "is {Int(whole).with_commas().replace(",", group)}{point}{fraction}."
  digits = "{Int(whole).abs()}{fraction}".char_list().map(digit_value)
  readings = figures_in(text, "1{group}234{point}5").map(figure => figure.reading)
  expect readings == [:number(Value(whole < 0, digits, -3))]
}

test "every digit is in exactly one figure" (picks: List<u8>) {
  pieces = ["1", "0", "234", ".", ",", " ", "\u{a0}", "-", "−", "$", "é", "'"]
  text = picks.map(pick => pieces[pick % pieces.size]).join("")
  found = figures_in(text, each(english, german, french))
  for at, byte in text.bytes {
    if byte.is_digit() {
      expect found.count(figure => figure.start <= at < figure.end) == 1
    }
  }
}

test "what a notation writes reads back the same" (
  is_negative: Bool,
  digits: List<Digit>,
  exponent: i8,
) {
  sample = each(english, german, french)
  notation = Notation.from_sample(sample) else panic("not a sample")
  number = Value(is_negative, digits, exponent)
  expect figures_in(notation.format(number), sample).map(figure => figure.reading)
    == [:number(number)]
}

test "a minus sign counts after any punctuation and before any currency, but not in a range" {
  (text, expected) = each(
    ("a balance of -US$5", "-5"),
    ("it read '-5'", "-5"),
    ("2020年-2021年", "2020 2021"),
    ("10−15 days", "10 15"),
  )
  expect read(text, english) == expected
}

test "a dash is a minus sign wherever it isn't joined to a word or a number" (picks: (u8, u8, u8)) {
  contexts = ["", "at ", "为", "为“"].map(text => Text(text))
    + `([{;,:/=|—≤≥`.char_list().map(mark => "a{mark}")
    + `'"‘‚“”„«»*_`.char_list().map(quote => "a {quote}")
  currencies = ["", "$", "€ ", "US$", "R$\u{a0}", "EUR ", "CHF"]
  dashes = ["-", "–", "‑", "‐", "−", "－"]
  context = contexts[picks.0 % contexts.size]
  amount = "{currencies[picks.1 % currencies.size]}5"
  expect read("{context}{dashes[picks.2 % dashes.size]}{amount}", english) == "-5"
  expect read("{context}{amount}", english) == "5"
}

test "a dash that's joined to a number, even by its unit, makes a range" {
  unit = each("", ".", "%", " %", "°", "'", "\"", "€", " €", "％", "-")
  expect read("3{unit}{each("-", "–", "−", "－")}{each("", "$", "EUR ")}5", english) == "3 5"
}

test "a dash that's joined to a word or a plus sign is no minus sign" {
  before = each("COVID", "„COVID“", "\"COVID\"", "**COVID**", "3 km", "3年", "+", "+/")
  expect read("{before}{each("-", "–", "－")}19", english).words().last() == "19"
}
