import ./helpers { all_notes, readings }

test "a dash after a figure and a currency is a minus, unless it makes a range" {
  expect all_notes(
    "The result was in 2024 €-5 million.",
    "de",
    "Das Ergebnis war 2024 rund 5 Mio. €.",
  ) == ["≠ has 5.000.000 where the original has -5.000.000"]
  expect all_notes("It costs 5 to 10 euros.", "de", "Es kostet 5 €-10 €.") == []
}

test "only the same currency after both numbers makes a range of them" (
  low: u16,
  high: u16,
  pick: u8,
) {
  (currency, gap) = (each("€", "$", "US$", "CHF"), each("", " ", "\u{a0}"))
  (dash, scale) = (dashes.char_list()[pick % 6], ["", " million", " Mio."][pick / 6 % 3])
  start = "In {low}{gap}{currency}{dash}{high}{scale}"
  expect readings("{start}{if scale == "" { gap } else { " " }}{currency} net", "de")
    == readings("{low} bis {high}{scale}", "de")
  for end in ["", " net", " £", " or 3 {currency}"] {
    expect readings("{start}{end}", "de") == readings("{low} und -{high}{scale}{end}", "de")
  }
}
