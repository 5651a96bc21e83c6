import ./helpers { figure_notes }

test "figures in each other's columns get one note, which names both columns" {
  (original, swapped, faithful) = each(
    ("Fares\t1,200.5\t1,300", "Billets\t1 300\t1 200,5", "Billets\t1 200,5\t1 300"),
    ("| Fares | 1,200.5 | 1,300 |", "| Billets | 1 300 | 1 200,5 |", "|Billets|1 200,5|1 300|"),
    ("Fares     1,200.5  1,300", "Billets   1 300    1 200,5", "Billets   1 200,5  1 300"),
  )
  expect figure_notes(original, "fr", swapped) == [
    "≠ column 2 has 1 300 where the original has 1 200,5; "
      + "column 3 has 1 200,5 where the original has 1 300",
  ]
  expect figure_notes(original, "fr", faithful) == []
}

test "an empty cell counts" {
  expect figure_notes("| Grants | | 200 |", "fr", "| Aides | 200 | |")
    == ["≠ column 2 has 200, which the original lacks; column 3 lacks the original's 200"]
}

test "order doesn't count within a cell, in prose, or between rows of different lengths" {
  (original, french) = each(
    ("Staff on 31 March 2026\t40\t42", "Effectif 2026, au 31 mars\t40\t42"),
    ("Fares\t10\t20", "Billets\tHT\t20\t10"),
    ("It rose by 10 in 2026.", "En 2026 : hausse de 10."),
  )
  expect figure_notes(original, "fr", french) == []
}
