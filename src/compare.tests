import ./helpers { figures_in, spellings }

// The figures that only the English has, and those that only the German has.
fn compared(english: Str, german: Str) -> (Text, Text) {
  found = difference(figures_in(english, "en"), figures_in(german, "de"))
  (spellings(found.original), spellings(found.translation))
}

test "the same values agree, however they're written" {
  (english, german) = each(
    ("3.5%", "3,5 %"),
    ("1,234,567.80", "1.234.567,8"),
    ("12500", "12 500"),
    (".5 and -0.0", "0,50 und 0"),
    ("12 sites in 2024", "2024 waren es 12"),
    ("section 3.2, at 3.20", "3,2 laut Abschnitt 3.2"),
    ("2026-12-01 at 14:30", "am 1.12.2026 um 14.30 Uhr"),
  )
  expect compared(english, german) == ("", "")
}

test "different values disagree, however alike they look" {
  (english, german) = each(
    ("1,234", "1,234"),
    ("1.234", "1.234"),
    ("3.5", "35"),
    ("-4", "4"),
    ("9007199254740993", "9007199254740992"),
    ("0.1", "0,10000000000000000000000001"),
    ("3.10", "3.1"),
    ("4.1.7", "4.7.1"),
  )
  expect compared(english, german) == (english, german)
}

test "only the figures that lack a partner are reported" {
  expect compared("5, 5 and 7", "7 und 5") == ("5", "")
  expect compared("1 May 2026", "1.1.2026") == ("1 2026", "1.1.2026")
  expect compared("none", "8") == ("", "8")
  expect compared("14:30", "14.45") == ("14 30", "14.45")
}

test "a word such as billion is part of the value" {
  (text, tag) = each(
    ("1,2 Mrd. Euro", "de"),
    ("1.200 millones", "es"),
    ("1,2 mil milhões", "pt"),
    ("1 200 M€", "fr"),
    ("$1,200m", "en"),
    ("$1,200,000k", "en"),
    ("12亿元", "zh"),
    ("1 200 000 000", "sv"),
  )
  expect difference(figures_in("1.2 billion", "en"), figures_in(text, tag)).is_empty()
}

test "the wrong such word is a difference, and a unit isn't one" {
  expect compared("1.2 billion", each("1,2 Billionen", "1,2 Millionen", "1,2")) == ("1.2", "1,2")
  expect compared("1.2 billion", "1.2 Millionen") == ("1.2", "1.2")
  expect compared("5m high", "5 Meter hoch") == ("", "")
}

test "a date uses up one number for each of its parts, and no more" {
  expect compared("12 sites closed on 2026-12-31", "Ab 31.12.2026 zu") == ("12", "")
  expect compared("12 sites closed on 2026-12-31", "Ab 31.12.2026 sind 12 zu") == ("", "")
  expect compared("1 site from 2026-1-1", "Ab 1.1.2026") == ("1", "")
  expect compared("2026-12-31", "31.12.2026 und 31.12.2026") == ("", "31.12.2026")

  found = difference(figures_in("Ab 31.12.2026", "de"), figures_in("12 from 2026-12-31", "en"))
  expect (spellings(found.original), spellings(found.translation)) == ("", "12")
}

test "a section's number uses up one copy of itself, and no more" {
  expect compared("section 3.2, at 3.2", "Abschnitt 3.2") == ("3.2", "")
  expect compared("section 3.2", "Abschnitt 3.2 und 3.2") == ("", "3.2")
  expect compared("4.1.7 and 4.1.7", "4.1.7") == ("4.1.7", "")
}

test "such a word counts even after digits that aren't a number in their notation" {
  german = figures_in("1.2 Millionen", "de")
  expect difference(german, figures_in("1.2 million", each("fr", "en"))).is_empty()
  expect not difference(german, figures_in(each("1.2 milliard", "1.2", "1 et 2"), "fr")).is_empty()
}

test "fractions that keep an English point differ if their values do" {
  (german, french) = each(("0.05", "0.005"), ("1.05", "1.5"), ("2.0 Millionen", "2.0 milliards"))
  expect not difference(figures_in(german, "de"), figures_in(french, "fr")).is_empty()
}

test "two numbers of different value never agree, even in a notation that neither language has" (
  picks: (u8, u8),
  words: (u8, u8),
) {
  (first_tag, second_tag, group, point) = each(("de", "fr", ",", "."), ("en", "zh", ".", ","))
  whole = each("0", "7", "1{group}234")

  // These are all different, and no scale turns one into another.
  fractions = ["0", "5", "05", "005", "15", "105", "015"]
  scales = ["", " mio", " mrd"]
  first = "{whole}{point}{fractions[picks.0 % fractions.size]}{scales[words.0 % scales.size]}"
  second = "{whole}{point}{fractions[picks.1 % fractions.size]}{scales[words.1 % scales.size]}"
  are_zero = whole == "0" and picks.0 % fractions.size == 0 and picks.1 % fractions.size == 0
  expect difference(figures_in(first, first_tag), figures_in(second, second_tag)).is_empty()
    == (first == second or are_zero)
}

test "a sum is read whole, however its language usually writes it" {
  (english, text, tag) = each(
    ("50 million", "5千万元", "zh"),
    ("12,000", "1万2000人", "ja"),
    ("1.2 trillion", "1,2 Bio. Euro", "de"),
    ("1.2 trillion", "1,2 триллиона", "ru"),
    ("EUR 5m", "5 Mio. EUR", "de"),
    ("In 2020 millions fled", "2020 flohen Millionen", "de"),
  )
  expect difference(figures_in(english, "en"), figures_in(text, tag)).is_empty()
}

test "a typeset power, fraction or point is part of the value" {
  expect compared("10⁶ m³ in 1½ hours", "10⁵ m³ in 1¼ Stunden") == ("10⁶ 1½", "10⁵ 1¼")
  expect compared("1½ hours", "1,5 Stunden") == ("", "")
  expect difference(figures_in("3.5", "en"), figures_in("３．５", "ja")).is_empty()
}

test "a lost minus sign is a difference, however the digits are read" {
  digits = each("7", "1,200", "1,200,500", "1.200.500", "1,200.5", "1.5", "0.5", "0,5", "1.5 mio")
  (first_tag, second_tag) = (each("en", "de", "fr"), each("en", "de", "fr"))
  (loss, profit) = (figures_in("-{digits}", first_tag), figures_in(digits, second_tag))
  expect not difference(loss, profit).is_empty() and not difference(profit, loss).is_empty()
}

test "an exponent counts even after digits that aren't a number in their notation" {
  (power, other) = each(("E+3", "E-3"), ("e3", ""), (" × 10³", " × 10⁴"))
  (digits, tag) = (each("1.5", "1.0"), each("en", "fr"))
  german = figures_in("{digits}{power}", "de")
  expect difference(german, figures_in("{digits}{power}", tag)).is_empty()
  expect not difference(german, figures_in("{digits}{other}", tag)).is_empty()
}
