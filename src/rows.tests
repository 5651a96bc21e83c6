import ./helpers { all_notes }

test "a minus after a currency counts, though the cell before ends in a figure" {
  gap = each("\t", "   ")
  original = "Net{gap}$120{gap}$-45"
  expect all_notes(original, "de", "Netto{gap}120 ${gap}45 $")
    == ["≠ column 3 has 45 where the original has -45"]
  expect all_notes(original, "de", "Netto{gap}120 ${gap}-45 $") == []
}
