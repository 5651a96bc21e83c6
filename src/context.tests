import ./helpers { all_notes, readings }

test "a dash after a figure and a currency is a minus, unless it makes a range" {
  expect all_notes(
    "The result was in 2024 €-5 million.",
    "de",
    "Das Ergebnis war 2024 rund 5 Mio. €.",
  ) == ["≠ has 5.000.000 where the original has -5.000.000"]
  expect all_notes("It costs 5 to 10 euros.", "de", "Es kostet 5 €-10 €.") == []
}

test "only the same currency after both numbers makes a range of them" (
  low: u16,
  high: u16,
  pick: u8,
) {
  (currency, gap) = (each("€", "$", "US$", "CHF"), each("", " ", "\u{a0}"))
  (dash, scale) = (dashes.char_list()[pick % 6], ["", " million", " Mio."][pick / 6 % 3])
  start = "In {low}{gap}{currency}{dash}{high}{scale}"
  expect readings("{start}{if scale == "" { gap } else { " " }}{currency} net", "de")
    == readings("{low} bis {high}{scale}", "de")
  for end in ["", " net", " £", " or 3 {currency}"] {
    expect readings("{start}{end}", "de") == readings("{low} und -{high}{scale}{end}", "de")
  }
}

test "a million differs from a billion, after a bracket or emphasis too" {
  expect all_notes("Net income was $(1.2) million.", "de", "Das Ergebnis war (1,2) Mrd. $.")
    == ["≠ has 1.200.000.000 where the original has 1.200.000"]
  expect all_notes("It cost **5** million euros.", "de", "Es kostete **5** Milliarden Euro.")
    == ["≠ has 5.000.000.000 where the original has 5.000.000"]
}

test "faithful millions get no finding, and none comes from the next cell" {
  (original, tag, translation) = each(
    ("| Net | £(1.2)m |", "de", "| Netto | -1,2 Mio. £ |"),
    ("It has 5+ million users.", "de", "Es hat über 5 Millionen Nutzer."),
    ("It has 5+ million users.", "de", "Es hat über 5  Millionen Nutzer."),
    ("More than 300,000 people came.", "zh", "来了30多万人。"),
    ("Staff\t5\tMillion Homes Fund\t300", "de", "Personal\t5\tFonds für Wohnungen\t300"),
  )
  expect all_notes(original, tag, translation) == []
}

test "no run of blanks, brackets, emphasis or signs for more parts a figure from its scale" (
  amount: u16,
  picks: List<u8>,
) {
  (tag, start, word, zeros) = each(
    ("en", "", "million", 6),
    ("en", "£(", "m", 6),
    ("en", "$ **", "k", 3),
    ("de", "(", "Mrd. $", 9),
    ("fr", "_", "M€", 6),
    ("fr", "", "M**  €", 6),
    ("es", "", "mil**  millones", 9),
    ("zh", "", "万", 4),
  )
  marks = " \u{a0}\u{202f}\u{3000})）*_+＋多".char_list()
  gap = picks.map(pick => "{marks[pick % marks.size]}").join("")
  expect readings("Xy {start}{amount}{gap}{word} in all.", tag)
    == readings("{amount}{"0".repeat(zeros)}")
}

test "other marks do part them, and a lone letter still needs a currency" {
  text = each("5, million", "5 (million", "5 - million", "5] million", "(5) m", "5  m", "5多千米")
  expect readings("Xy {text} in all.") == readings("5")
  expect readings("The cable costs 20 € (5 m), or (7 m) €30.") == readings("20, 5, 7, 30")
}

test "a minus counts in a power, and before a wide currency sign" {
  expect all_notes("The limit is 2 x 10^-5 grams.", "de", "Die Grenze ist 2 x 10^5 Gramm.")
    == ["≠ has 5 where the original has -5"]
  expect all_notes("The balance was -¥500.", "ja", "残高は-￥500でした。") == []
}

test "HKD and CZK have their minus, their m and their brackets" {
  expect all_notes("The balance was -HKD 500.", "de", "Der Saldo betrug 500 HKD.")
    == ["≠ has 500 where the original has -500"]
  expect all_notes("It cost HKD 5m in all.", "de", "Es kostete insgesamt 5 HKD.")
    == ["≠ has 5 where the original has 5.000.000"]
  expect all_notes("| Net | (CZK 1,200) |", "de", "| Netto | 1.200 CZK |")
    == ["≠ column 2 has 1.200 where the original has -1.200"]
}

test "a typeset minus counts with a blank after it" {
  french = "Le résultat était de −{each(" ", "\u{a0}", "\u{202f}")}5,2 points."
  expect all_notes("The result was 5.2 points.", "fr", french)
    == ["≠ has -5,2 where the original has 5,2"]
  expect all_notes("The result was -5.2 points.", "fr", french) == []
}

test "a difference or a range with blanks has no minus" {
  expect all_notes("The gap is 10 minus 5 points.", "fr", "L'écart est de 10 − 5 points.") == []
  expect all_notes("Some 20 to 30 people came.", "de", "Es kamen etwa 20 – 30 Leute.") == []
}
