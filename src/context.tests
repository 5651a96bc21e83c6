import ./helpers { all_notes, document_in, readings }

test "a dash after a figure and a currency is a minus, unless it makes a range" {
  expect all_notes(
    "The result was in 2024 €-5 million.",
    "de",
    "Das Ergebnis war 2024 rund 5 Mio. €.",
  ) == ["≠ has 5.000.000 where the original has -5.000.000"]
  expect all_notes("It costs 5 to 10 euros.", "de", "Es kostet 5 €-10 €.") == []
}

test "only the same currency after both numbers makes a range of them" (
  low: u16,
  high: u16,
  pick: u8,
) {
  (currency, gap) = (each("€", "$", "US$", "CHF"), each("", " ", "\u{a0}"))
  (dash, scale) = (signs.dashes.char_list()[pick % 6], ["", " million", " Mio."][pick / 6 % 3])
  start = "In {low}{gap}{currency}{dash}{high}{scale}"
  expect readings("{start}{if scale == "" { gap } else { " " }}{currency} net", "de")
    == readings("{low} bis {high}{scale}", "de")
  for end in ["", " net", " £", " or 3 {currency}"] {
    expect readings("{start}{end}", "de") == readings("{low} und -{high}{scale}{end}", "de")
  }
}

test "a million differs from a billion, after a bracket or emphasis too" {
  expect all_notes("Net income was $(1.2) million.", "de", "Das Ergebnis war (1,2) Mrd. $.")
    == ["≠ has 1.200.000.000 where the original has 1.200.000"]
  expect all_notes("It cost **5** million euros.", "de", "Es kostete **5** Milliarden Euro.")
    == ["≠ has 5.000.000.000 where the original has 5.000.000"]
}

test "faithful millions get no finding, and none comes from the next cell" {
  (original, tag, translation) = each(
    ("| Net | £(1.2)m |", "de", "| Netto | -1,2 Mio. £ |"),
    ("It has 5+ million users.", "de", "Es hat über 5 Millionen Nutzer."),
    ("It has 5+ million users.", "de", "Es hat über 5  Millionen Nutzer."),
    ("More than 300,000 people came.", "zh", "来了30多万人。"),
    ("Staff\t5\tMillion Homes Fund\t300", "de", "Personal\t5\tFonds für Wohnungen\t300"),
  )
  expect all_notes(original, tag, translation) == []
}

test "no run of blanks, brackets, emphasis or signs for more parts a figure from its scale" (
  amount: u16,
  picks: List<u8>,
) {
  (tag, start, word, zeros) = each(
    ("en", "", "million", 6),
    ("en", "£(", "m", 6),
    ("en", "$ **", "k", 3),
    ("de", "(", "Mrd. $", 9),
    ("fr", "_", "M€", 6),
    ("fr", "", "M**  €", 6),
    ("es", "", "mil**  millones", 9),
    ("zh", "", "万", 4),
  )
  marks = " \u{a0}\u{202f}\u{3000})）*_+＋多".char_list()
  gap = picks.map(pick => "{marks[pick % marks.size]}").join("")
  expect readings("Xy {start}{amount}{gap}{word} in all.", tag)
    == readings("{amount}{"0".repeat(zeros)}")
}

test "other marks do part them, and a lone letter still needs a currency" {
  text = each("5, million", "5 (million", "5 - million", "5] million", "(5) m", "5  m", "5多千米")
  expect readings("Xy {text} in all.") == readings("5")
  expect readings("The cable costs 20 € (5 m), or (7 m) €30.") == readings("20, 5, 7, 30")
}

test "a minus counts in a power, and before a wide currency sign" {
  expect all_notes("The limit is 2 x 10^-5 grams.", "de", "Die Grenze ist 2 x 10^5 Gramm.")
    == ["≠ has 5 where the original has -5"]
  expect all_notes("The balance was -¥500.", "ja", "残高は-￥500でした。") == []
}

test "HKD and CZK have their minus, their m and their brackets" {
  expect all_notes("The balance was -HKD 500.", "de", "Der Saldo betrug 500 HKD.")
    == ["≠ has 500 where the original has -500"]
  expect all_notes("It cost HKD 5m in all.", "de", "Es kostete insgesamt 5 HKD.")
    == ["≠ has 5 where the original has 5.000.000"]
  expect all_notes("| Net | (CZK 1,200) |", "de", "| Netto | 1.200 CZK |")
    == ["≠ column 2 has 1.200 where the original has -1.200"]
}

test "a typeset minus counts with a blank after it" {
  french = "Le résultat était de −{each(" ", "\u{a0}", "\u{202f}")}5,2 points."
  expect all_notes("The result was 5.2 points.", "fr", french)
    == ["≠ has -5,2 where the original has 5,2"]
  expect all_notes("The result was -5.2 points.", "fr", french) == []
}

test "a difference or a range with blanks has no minus" {
  expect all_notes("The gap is 10 minus 5 points.", "fr", "L'écart est de 10 − 5 points.") == []
  expect all_notes("Some 20 to 30 people came.", "de", "Es kamen etwa 20 – 30 Leute.") == []
}

test "every currency sign and widely used code behaves as USD does" {
  codes = "USD EUR HKD CZK HUF RON TRY UAH ILS AED SAR ZAR KRW SGD TWD THB IDR MYR PHP NZD ARS CLP"
  for currency in "$ £ ¥ € ₹ ฿ ＄ ￡ ￥ ￦ ￠ HK$ HK＄ kr zł руб {codes}".words() {
    for (form, values) in [
      ("It was -C 500 or -C7.", "-500, -7"),
      ("It was C-500.", "-500"),
      ("It was − C 500.", "-500"),
      ("It cost C 5m or 7 k C.", "5000000, 7000"),
      ("It cost 5 C-10 C.", "5, 10"),
      ("| Net | (C 1,200) | C(7)m | (5) C |", "-1200, -7000000, -5"),
    ] {
      text = form.replace("C", currency)
      expect (text, readings(text)) == (text, readings(values))
    }
  }
}

test "a word that only looks like a currency isn't one" {
  expect readings("At COP-28, Sankr-5 ran 7 m krona and 9 m złota.") == readings("28, 5, 7, 9")
}

test "a point after kr is no decimal point" {
  expect readings("It cost kr.500, or $.50.") == readings("500, 0.5")
}

const invisible_marks =
  "\u{200e}\u{200f}\u{61c}\u{202a}\u{202b}\u{202c}\u{202d}\u{202e}\u{2066}\u{2067}\u{2068}\u{2069}"

test "a minus is kept after any mark that can open a number, with any currency" (
  amount: u16,
  pick: u8,
) {
  sign = ["-", "–", "−", "− ", "−\u{a0}", "−\u{202f}  "][pick % 6]
  sum = "{["", "$", "HKD ", "kr\u{a0}", "￥"][pick / 6 % 5]}{amount}.5"
  starts: List<Text> = ["Xy ", "Xy (", "Xy^", "Xy^(", "Xy `", "Xy **", "Xy. ", "Xy = ", "残高は"]
  for start in starts + invisible_marks.char_list().flat_map(c => ["Xy {c}", "Xy{c}"]) {
    text = "{start}{sign}{sum} in all."
    expect (text, readings(text)) == (text, readings("-{amount}.5"))
  }
}

test "a backtick or a direction mark doesn't turn a range into a minus" {
  for c in "`{invisible_marks}".chars { expect readings("Xy {c}10{c}-15.") == readings("10, 15") }
}

test "with a blank after it, only a typeset minus is a sign, and not as a bullet or after a figure" {
  (form, values) = each(
    ("D5 pumps", "5"),
    ("  D5 pumps", "5"),
    ("> D5 pumps", "5"),
    ("D5 pumps\t7\t8", "5, 7, 8"),
    ("It is 10 D5, 10D5, ½ D5 or 10³ D5.", "10, 5, 10, 5, 0.5, 5, 1000, 5"),
    ("It is 10 million D5 million, or 10 € D5 €.", "10000000, 5000000, 10, 5"),
    ("Net\tD\t5", "5"),
    ("It was 10. D5 came next.", "10, S5"),
    ("Net\t10\tD5", "10, S5"),
    ("\tD5\t7", "S5, 7"),
    ("| D5 | 7 |", "S5, 7"),
  )
  for dash in signs.dashes.chars {
    text = form.replace("D", "{dash} ")
    expect (text, readings(text))
      == (text, readings(values.replace("S", if dash == '−' { "-" } else { "" })))
  }
}

test "a list whose bullets are typeset minus signs has no negative figures" {
  item = "− 5 pumps for the dyke along the river at Selby{each("", ",", ";")}\n"
  expect readings("The town council asks for all of the following:\n{item}{item}")
    == readings("5, 5")
}

test "the m of a sum counts after a minus" {
  sum = each("EUR -5.2m", "€-5.2m", "€−5.2m", "€ − 5.2m", "EUR –5.2 m", "€**-5.2**m")
  original = "The result was {sum} in all."
  expect all_notes(original, "de", "Das Ergebnis war insgesamt -5,2 Mio. EUR.") == []
  expect all_notes(original, "de", "Das Ergebnis war insgesamt -5,2 EUR.")
    == ["≠ has -5,2 where the original has -5.200.000"]
  expect all_notes(original, "de", "Das Ergebnis war insgesamt 5,2 Mio. EUR.")
    == ["≠ has 5.200.000 where the original has -5.200.000"]
  expect all_notes(original, "fr", "Le résultat était de -5,2 M€ en tout.") == []
}

test "a loss that has lost its k or m is reported, in a cell too" {
  expect all_notes("Cash flow was EUR -850k in all.", "de", "Der Cashflow war insgesamt -850 EUR.")
    == ["≠ has -850 where the original has -850.000"]
  expect all_notes("Net\t€4m\t€-5m", "de", "Netto\t4 Mio. €\t-5 €")
    == ["≠ column 3 has -5 where the original has -5.000.000"]
}

test "a faithful sum with a sign and a letter gets no finding" {
  (original, translation) = each(
    ("The change was EUR +0.4m in all.", "Die Änderung war insgesamt +400.000 EUR."),
    ("The change was EUR ±0.4m in all.", "Die Änderung war insgesamt ±400.000 EUR."),
    ("The result was in 2024 €-5m.", "Das Ergebnis war 2024 rund -5 Mio. €."),
    ("The loss was $-2b in all.", "Der Verlust war insgesamt -2 Mrd. $."),
    ("Net\t€4m\t€-5m", "Netto\t4 Mio. €\t-5 Mio. €"),
  )
  expect all_notes(original, "de", translation) == []
}

test "a letter is a unit if its figure has no currency in its own cell" {
  (original, translation) = each(
    ("The quay is at -5m today.", "Der Kai liegt heute bei -5 Metern."),
    ("The wall is 5–10m high.", "Die Mauer ist 5 bis 10 Meter hoch."),
    ("It costs $5 for 10m of cable.", "Es kostet 5 $ für 10 Meter Kabel."),
    ("Dive\t20 €\t-5 m", "Tauchen\t20 €\t-5 Meter"),
  )
  expect all_notes(original, "de", translation) == []
}

const currency_forms = ["€", "€ ", "US$", "EUR ", "CHF", "kr\u{a0}", "￥"]
const sign_forms = ["-", "‐", "‑", "–", "－", "−", "− ", "−\u{a0} ", "+", "+ ", "＋", "±", "± "]
const letters = [("k", "thousand"), ("m", "million"), (" M", "million"), ("b", "billion")]

fn scales_in(text: Str) -> List<Int> {
  document_in("en", text).sentences.flat_map(each => each.figures.map(figure => figure.scale))
}

test "a letter counts after a sign just when it would without" (amount: u16, picks: (u8, u8)) {
  // C is a currency, S the sign, N the number and L the letter.
  (form, counts) = each(
    ("CSNL", true),
    ("2024 CSNL", true),
    ("C**SN**L", true),
    ("CS**N**L", true),
    ("**€**SNL", true),
    ("€(SNL)", true),
    ("C(SN)L", true),
    ("CS(N)L", true),
    ("SNL €", true),
    ("SNL", false),
    ("euro SNL", false),
    ("€  SNL", false),
    ("C~SNL", false),
    ("20 € (SNL)", false),
    ("20 €S (NL)", false),
    ("20 €\tSNL\t", false),
  )
  (letter, word) = letters[picks.0 % letters.size]
  expected = scales_in("5 {if counts { word } else { "" }}").last()
  for sign in sign_forms {
    sum = form.replace("S", sign).replace("N", "{amount}.5").replace("L", letter)
    text = "Xy {sum.replace("C", currency_forms[picks.1 % currency_forms.size])} in all."
    expect (text, scales_in(text).last()) == (text, expected)
  }
}

test "a sum has the same value with its minus before or after the currency" (
  amount: u32,
  picks: (u8, u8, u8),
) {
  minus = each("-", "‐", "‑", "–", "－", "−", "− ")
  currency = currency_forms[picks.0 % currency_forms.size]
  (letter, word) = letters[picks.1 % letters.size]
  number = ["{amount}", "{Int(amount).with_commas()}.5", ".{amount}", "{amount}½"][picks.2 % 4]
  for form in ["It was X in all.", "In 2024 X.", "It is X − 3.", "Net\t€4m\tX", "| Net | (X) |"] {
    for start in ["{minus}{currency}", "{currency}{minus}"] {
      text = form.replace("X", "{start}{number}{letter}")

      // Right after a figure, a − between blanks is no sign.
      sign = if text.contains("2024 − ") { "" } else { "-" }
      expect (text, readings(text)) == (text, readings(form.replace("X", "{sign}{number} {word}")))
    }
  }
}

test "only a sign may part a currency from its sum, whichever figure the currency was meant for" {
  for dash in "-‐‑–－—".chars { expect readings("It is EUR {dash} 5m.") == readings("5") }
  expect readings("It is €~5m, €—6m or €+/-7m.") == readings("5, 6, 7")
  expect readings("It is 20 € -5 m.") == readings("20, -5000000")
}

test "the m at the end of a range of money counts" {
  original = "It costs $5{each("–", "-")}10m in all."
  expect all_notes(original, "de", "Es kostet insgesamt 5 bis 10 $.")
    == ["≠ has 10 where the original has 10.000.000"]
  expect all_notes(original, "de", "Es kostet insgesamt 5 bis 10 Mio. $.") == []
}

test "a range's first figure keeps its own value" {
  (range, translated) = each(("€20–25m", "20–25 Mio. €"), ("$500k–1.5m", "500.000 bis 1,5 Mio. $"))
  expect all_notes("It costs {range} in all.", "de", "Es kostet insgesamt {translated}.") == []
}

test "a range of money has the same values with a letter as with its word" (
  low: u32,
  high: u16,
  picks: (u8, u8, u8),
) {
  // C is a currency, A and B the numbers, D the dash and L the letter.
  form = each(
    "CADBL",
    "-CADBL",
    "C-ADBL",
    "C± ADBL",
    "C-AD-BL",
    "C-AD+BL",
    "CADCBL",
    "CALDBL",
    "C-ALDBL",
    "CA thousandDBL",
    "CA Tsd.DBL",
    "C1万2000DBL",
    "C**ADB**L",
    "C**A**D**B**L",
    "CA\u{200e}DBL",
    "`CA`DBL",
    "€(ADBL)",
    "C(ADB)L",
    "C(A)LDBL",
    "C(A)D(B)L",
    "7 m\tCADBL\t",
  )
  (letter, word) = letters[picks.0 % letters.size]
  first = ["{low}", "{Int(low).with_commas()}.5", "{low}½", "{low} × 10³"][picks.1 % 4]
  for dash in "-‐‑‒–—－−".chars {
    range = form.replace("A", first).replace("B", "{high}.5").replace("D", "{dash}")
    text = "Xy {range.replace("C", currency_forms[picks.2 % currency_forms.size])} in all."
    expect (text, readings(text.replace("L", letter)))
      == (text, readings(text.replace("L", " {word}")))
  }
}

test "a letter is a unit unless just a dash joins its number to one with a currency" {
  start = each(
    "5–",
    "euro 5–",
    "€5 to ",
    "€5 - ",
    "€5 –",
    "€5– ",
    "€5/",
    "€5+",
    "€5(-",
    "€5%–",
    "€5 each–",
    "€5, 7–",
    "€5 7–",
    "€5–7–",
    "20 € (5–",
    "€\t5–",
    "€5\t–",
    "€5–\t",
  )
  for (letter, _) in letters { expect scales_in("Xy {start}10{letter}").last() == 0 }
}

test "a number may start at the full stop of the scale before it" {
  expect readings("€5兆.5m", "ja") == readings("5,000,000,000,000.5")
}
