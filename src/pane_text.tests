import ./helpers { document_in }

test "a wrapped quotation shows each of its marks, and underlines just its wrong figure" {
  german = "> Der Damm am Fluss hält seit 2020.\n> Er kostete nach Angaben der Stadt\n> genau 205\n> Millionen Euro."
  original = "> The dam on the river has held since 2020. The city says it cost 250 million euros."
  board = Board(Review(document_in("en", original), [document_in("de", german)]))
  runs = of_translation(board, 0, 1, 200)[0].runs
  expect runs.map(run => run.text).join("")
    == "> Er kostete nach Angaben der Stadt > genau 205 > Millionen Euro."
  expect runs.filter(run => run.style.underline).map(run => run.text) == ["205"]
}
