import ./helpers { all_notes, readings, sentences_in }
import ./value { Value }

test "every built-in language has its thousand, million, billion and trillion" {
  (tag, sums) = each(
    ("en", "2 thousand, $2k; 2 million, 2mn, EUR 2m, € 2m; 2 billion, 2bn, $2B; 2 trillion, $2tn"),
    ("de", "2 Tausend, 2 Tsd.; 2 Millionen, 2 Mio.; 2 Milliarden, 2 Mrd.; 2 Billionen, 2 Bio."),
    ("fr", "2 mille, 2 k€; 2 millions, 2 M€, 2 M €, 2 M EUR; 2 milliards, 2 Md€; 2 billions"),
    ("es", "2 mil; 2 millones; 2 mil millones, 2 millardos; 2 billones"),
    ("it", "2 mila, 2mila; 2 milioni, 2 mln; 2 miliardi, 2 mld; 2 mila miliardi, 2 bilioni"),
    ("pt", "2 mil; 2 milhões; 2 mil milhões, 2 bilhões; 2 biliões, 2 trilhões"),
    ("nl", "2 duizend; 2 miljoen; 2 miljard; 2 biljoen"),
    ("pl", "2 tysiące, 2 tysiącach; 2 miliony, 2 milionami; 2 miliardom; 2 biliony, 2 bln"),
    ("sv", "2 tusen; 2 miljoner; 2 miljarder, 2 mdr; 2 biljoner"),
    ("ru", "2 тысячи, 2 тысячам; 2 миллиона, 2 миллионах; 2 миллиардами; 2 триллиона, 2 трлн"),
    ("ja", "2千; 200万, 2百万; 20億; 2兆"),
    ("zh", "2千; 200万, 2百万; 20亿; 2万亿"),
  )
  for at, spellings in sums.split(';').list() {
    for text in spellings.split(',') {
      expect (text, readings(text, tag)) == (text, [:number(Value(false, [2], 3 * (at + 1)))])
    }
  }
}

test "a word that only looks like one of those leaves a figure as it is" {
  (text, tag) = each(
    ("2 millions", "en"),
    ("2 m", "en"),
    ("2b", "en"),
    ("2 Bio-Läden", "de"),
    ("2 миллионера", "ru"),
    ("2千米", "zh"),
    ("2千瓦", "zh"),
    ("2百分点", "zh"),
  )
  expect readings(text, tag) == [:number(Value(false, [2], 0))]
}

test "a million differs from a billion, after a bracket or emphasis too" {
  expect all_notes("Net income was $(1.2) million.", "de", "Das Ergebnis war (1,2) Mrd. $.")
    == ["≠ has 1.200.000.000 where the original has 1.200.000"]
  expect all_notes("It cost **5** million euros.", "de", "Es kostete **5** Milliarden Euro.")
    == ["≠ has 5.000.000.000 where the original has 5.000.000"]
}

test "faithful millions get no finding, and none comes from the next cell" {
  (original, tag, translation) = each(
    ("| Net | £(1.2)m |", "de", "| Netto | -1,2 Mio. £ |"),
    ("It has 5+ million users.", "de", "Es hat über 5 Millionen Nutzer."),
    ("It has 5+ million users.", "de", "Es hat über 5  Millionen Nutzer."),
    ("More than 300,000 people came.", "zh", "来了30多万人。"),
    ("Staff\t5\tMillion Homes Fund\t300", "de", "Personal\t5\tFonds für Wohnungen\t300"),
  )
  expect all_notes(original, tag, translation) == []
}

test "no run of blanks, brackets, emphasis or signs for more parts a figure from its scale" (
  amount: u16,
  picks: List<u8>,
) {
  (tag, start, word, zeros) = each(
    ("en", "", "million", 6),
    ("en", "£(", "m", 6),
    ("en", "$ **", "k", 3),
    ("de", "(", "Mrd. $", 9),
    ("fr", "_", "M€", 6),
    ("fr", "", "M**  €", 6),
    ("es", "", "mil**  millones", 9),
    ("zh", "", "万", 4),
  )
  marks = " \u{a0}\u{202f}\u{3000})）*_+＋多".char_list()
  gap = picks.map(pick => "{marks[pick % marks.size]}").join("")
  expect readings("Xy {start}{amount}{gap}{word} in all.", tag)
    == readings("{amount}{"0".repeat(zeros)}")
}

test "other marks do part them, and a lone letter still needs a currency" {
  text = each("5, million", "5 (million", "5 - million", "5] million", "(5) m", "5  m", "5多千米")
  expect readings("Xy {text} in all.") == readings("5")
  expect readings("The cable costs 20 € (5 m), or (7 m) €30.") == readings("20, 5, 7, 30")
}

test "the m of a sum counts after a minus" {
  sum = each("EUR -5.2m", "€-5.2m", "€−5.2m", "€ − 5.2m", "EUR –5.2 m", "€**-5.2**m")
  original = "The result was {sum} in all."
  expect all_notes(original, "de", "Das Ergebnis war insgesamt -5,2 Mio. EUR.") == []
  expect all_notes(original, "de", "Das Ergebnis war insgesamt -5,2 EUR.")
    == ["≠ has -5,2 where the original has -5.200.000"]
  expect all_notes(original, "de", "Das Ergebnis war insgesamt 5,2 Mio. EUR.")
    == ["≠ has 5.200.000 where the original has -5.200.000"]
  expect all_notes(original, "fr", "Le résultat était de -5,2 M€ en tout.") == []
}

test "a loss that has lost its k or m is reported, in a cell too" {
  expect all_notes("Cash flow was EUR -850k in all.", "de", "Der Cashflow war insgesamt -850 EUR.")
    == ["≠ has -850 where the original has -850.000"]
  expect all_notes("Net\t€4m\t€-5m", "de", "Netto\t4 Mio. €\t-5 €")
    == ["≠ column 3 has -5 where the original has -5.000.000"]
}

test "a faithful sum with a sign and a letter gets no finding" {
  (original, translation) = each(
    ("The change was EUR +0.4m in all.", "Die Änderung war insgesamt +400.000 EUR."),
    ("The change was EUR ±0.4m in all.", "Die Änderung war insgesamt ±400.000 EUR."),
    ("The result was in 2024 €-5m.", "Das Ergebnis war 2024 rund -5 Mio. €."),
    ("The loss was $-2b in all.", "Der Verlust war insgesamt -2 Mrd. $."),
    ("Net\t€4m\t€-5m", "Netto\t4 Mio. €\t-5 Mio. €"),
  )
  expect all_notes(original, "de", translation) == []
}

test "a letter is a unit if its figure has no currency in its own cell" {
  (original, translation) = each(
    ("The quay is at -5m today.", "Der Kai liegt heute bei -5 Metern."),
    ("The wall is 5–10m high.", "Die Mauer ist 5 bis 10 Meter hoch."),
    ("It costs $5 for 10m of cable.", "Es kostet 5 $ für 10 Meter Kabel."),
    ("Dive\t20 €\t-5 m", "Tauchen\t20 €\t-5 Meter"),
  )
  expect all_notes(original, "de", translation) == []
}

const currency_forms = ["€", "€ ", "US$", "EUR ", "CHF", "kr\u{a0}", "￥"]
const sign_forms = ["-", "‐", "‑", "–", "－", "−", "− ", "−\u{a0} ", "+", "+ ", "＋", "±", "± "]
const letters = [("k", "thousand"), ("m", "million"), (" M", "million"), ("b", "billion")]

fn scales_in(text: Str) -> List<Int> {
  sentences_in(text).flat_map(each => each.figures.map(figure => figure.scale))
}

test "a letter counts after a sign just when it would without" (amount: u16, picks: (u8, u8)) {
  // C is a currency, S the sign, N the number and L the letter.
  (form, counts) = each(
    ("CSNL", true),
    ("2024 CSNL", true),
    ("C**SN**L", true),
    ("CS**N**L", true),
    ("**€**SNL", true),
    ("€(SNL)", true),
    ("C(SN)L", true),
    ("CS(N)L", true),
    ("SNL €", true),
    ("SNL", false),
    ("euro SNL", false),
    ("€  SNL", false),
    ("C~SNL", false),
    ("20 € (SNL)", false),
    ("20 €S (NL)", false),
    ("20 €\tSNL\t", false),
  )
  (letter, word) = letters[picks.0 % letters.size]
  expected = scales_in("5 {if counts { word } else { "" }}").last()
  for sign in sign_forms {
    sum = form.replace("S", sign).replace("N", "{amount}.5").replace("L", letter)
    text = "Xy {sum.replace("C", currency_forms[picks.1 % currency_forms.size])} in all."
    expect (text, scales_in(text).last()) == (text, expected)
  }
}

test "a sum has the same value with its minus before or after the currency" (
  amount: u32,
  picks: (u8, u8, u8),
) {
  minus = each("-", "‐", "‑", "–", "－", "−", "− ")
  currency = currency_forms[picks.0 % currency_forms.size]
  (letter, word) = letters[picks.1 % letters.size]
  number = ["{amount}", "{Int(amount).with_commas()}.5", ".{amount}", "{amount}½"][picks.2 % 4]
  for form in ["It was X in all.", "In 2024 X.", "It is X − 3.", "Net\t€4m\tX", "| Net | (X) |"] {
    for start in ["{minus}{currency}", "{currency}{minus}"] {
      text = form.replace("X", "{start}{number}{letter}")

      // Right after a figure, a − between blanks is no sign.
      sign = if text.contains("2024 − ") { "" } else { "-" }
      expect (text, readings(text)) == (text, readings(form.replace("X", "{sign}{number} {word}")))
    }
  }
}

test "only a sign may part a currency from its sum, whichever figure the currency was meant for" {
  for dash in "-‐‑–－—".chars { expect readings("It is EUR {dash} 5m.") == readings("5") }
  expect readings("It is €~5m, €—6m or €+/-7m.") == readings("5, 6, 7")
  expect readings("It is 20 € -5 m.") == readings("20, -5000000")
}

test "the m at the end of a range of money counts" {
  original = "It costs $5{each("–", "-")}10m in all."
  expect all_notes(original, "de", "Es kostet insgesamt 5 bis 10 $.")
    == ["≠ has 10 where the original has 10.000.000"]
  expect all_notes(original, "de", "Es kostet insgesamt 5 bis 10 Mio. $.") == []
}

test "a range's first figure keeps its own value" {
  (range, translated) = each(("€20–25m", "20–25 Mio. €"), ("$500k–1.5m", "500.000 bis 1,5 Mio. $"))
  expect all_notes("It costs {range} in all.", "de", "Es kostet insgesamt {translated}.") == []
}

test "a range of money has the same values with a letter as with its word" (
  low: u32,
  high: u16,
  picks: (u8, u8, u8),
) {
  // C is a currency, A and B the numbers, D the dash and L the letter.
  form = each(
    "CADBL",
    "-CADBL",
    "C-ADBL",
    "C± ADBL",
    "C-AD-BL",
    "C-AD+BL",
    "CADCBL",
    "CALDBL",
    "C-ALDBL",
    "CA thousandDBL",
    "CA Tsd.DBL",
    "C1万2000DBL",
    "C**ADB**L",
    "C**A**D**B**L",
    "CA\u{200e}DBL",
    "`CA`DBL",
    "€(ADBL)",
    "C(ADB)L",
    "C(A)LDBL",
    "C(A)D(B)L",
    "7 m\tCADBL\t",
  )
  (letter, word) = letters[picks.0 % letters.size]
  first = ["{low}", "{Int(low).with_commas()}.5", "{low}½", "{low} × 10³"][picks.1 % 4]
  for dash in "-‐‑‒–—－−".chars {
    range = form.replace("A", first).replace("B", "{high}.5").replace("D", "{dash}")
    text = "Xy {range.replace("C", currency_forms[picks.2 % currency_forms.size])} in all."
    expect (text, readings(text.replace("L", letter)))
      == (text, readings(text.replace("L", " {word}")))
  }
}

test "a letter is a unit unless just a dash joins its number to one with a currency" {
  start = each(
    "5–",
    "euro 5–",
    "€5 to ",
    "€5 - ",
    "€5 –",
    "€5– ",
    "€5/",
    "€5+",
    "€5(-",
    "€5%–",
    "€5 each–",
    "€5, 7–",
    "€5 7–",
    "€5–7–",
    "20 € (5–",
    "€\t5–",
    "€5\t–",
    "€5–\t",
  )
  for (letter, _) in letters { expect scales_in("Xy {start}10{letter}").last() == 0 }
}
