import ./helpers { all_notes }

test "a dash after a figure and a currency is a minus, unless it makes a range" {
  expect all_notes(
    "The result was in 2024 €-5 million.",
    "de",
    "Das Ergebnis war 2024 rund 5 Mio. €.",
  ) == ["≠ has 5.000.000 where the original has -5.000.000"]
  expect all_notes("It costs 5 to 10 euros.", "de", "Es kostet 5 €-10 €.") == []
}
