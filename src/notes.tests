import ./helpers { figure_notes }

test "four digits that were written without a group mark get none in a note" {
  (written, noted) = each(
    ("2026", "2026"),
    ("-2026", "-2026"),
    ("2026.5", "2026,5"),
    ("2,026", "2.026"),
    ("20260", "20.260"),
    ("2 thousand", "2.000"),
    ("2026 thousand", "2.026.000"),
  )
  expect figure_notes("It was {written} in all.", "de", "Es waren 2025 oder 1.999.")
    == ["≠ has 2025; 1.999 where the original has {noted}"]
}
