import ./helpers {
  Ruling, all_notes, document_in, figure_notes, notes_by_passage, parted, readings_at, sentences_in,
}

test "a minus after a currency counts, though the cell before ends in a figure" {
  gap = each("\t", "   ")
  original = "Net{gap}$120{gap}$-45"
  expect all_notes(original, "de", "Netto{gap}120 ${gap}45 $")
    == ["≠ column 3 has 45 where the original has -45"]
  expect all_notes(original, "de", "Netto{gap}120 ${gap}-45 $") == []
}

test "a cell's full stop doesn't make prose of a row, if three spaces follow it" {
  expect all_notes("Net   (40)   5 million   7", "de", "Netto   (40)   5 Mio.   7") == []
}

// All that can bear on a figure's value from either side.
const pieces =
  "5;1.5;.5;300;½;10³;$;€;USD;kr;-;−;$-45;€-7 €;− 8;(;);(9);*;+;×;m;Million;万;多;Net;Yes."

type Cell = List<(u8, Bool)> where it.size <= 4
type Cells = List<Cell> where 1 <= it.size <= 8

fn written(cell: Cell) -> Text {
  all = pieces.split(';').list()
  cell
    .map(((pick, is_spaced)) => "{all[pick % all.size]}{if is_spaced { " " } else { "" }}")
    .join("")
    .trim()
}

test "a cell's figures have the same values whatever the other cells hold" (
  ruling: Ruling,
  drawn: Cells,
) {
  cells = drawn.map(written)
  for at, cell in cells {
    expect (cells, readings_at(at, cells, ruling)) == (cells, readings_at(0, [cell], :bars))
  }
}

test "no cell of one piece bears on the cell beside it" {
  ruling = each(Ruling.tabs, Ruling.spaces, Ruling.tight_bars)
  alone = pieces.split(';').map(piece => (Text(piece), readings_at(0, [piece], :bars)))
  for (left, in_left) in alone {
    for (right, in_right) in alone {
      cells = [left, right]
      expect (cells, readings_at(0, cells, ruling), readings_at(1, cells, ruling))
        == (cells, in_left, in_right)
    }
  }
}

test "a sentence that's omitted from a cell still stands alone" {
  original = "Selby\tThe dyke failed in 2019. The mayor resigned after 14 years. It holds now.\t40"
  german = "Selby\tDer Deich brach 2019. Er hält jetzt.\t40"
  expect notes_by_passage(document_in("en", original), document_in("de", german))
    == [[], ["− omitted: “The mayor resigned afte…”"], [], []]
}

test "a paragraph that's numbered or indented with a tab is prose" {
  (start, end) = each(("2.1\t", ""), ("(a)\t", ""), ("\t\t", ""), ("", "\t"))
  original = "{start}Selby has 12 pumps in all. Torvik has 40 boats in all.{end}"
  german = "{start}Selby hat 40 Pumpen insgesamt. Torvik hat 12 Boote insgesamt.{end}"
  expect figure_notes(original, "de", german)
    == ["≠ has 40 where the original has 12", "≠ has 12 where the original has 40"]
}

test "the columns of a table stay apart" {
  expect sentences_in("Total\t100\t200", "fr")[0].figures.size == 2
}

test "the rows of a table stay apart, but an item with a tab may be wrapped" {
  row = "Repairs to the dyke and the pumping station\t100\t200\n"
  expect sentences_in(row.repeat(3)).size == 3
  expect sentences_in("1.\tThe river rose for three days and then flooded\nPort Ellen.").size == 1
}

test "a table has a paragraph for each row, however its columns are parted" (amounts: List<i32>) {
  (gap, unit) = (each("\t", "  ", "      "), each("", " %", " EUR"))
  rows = amounts.map(amount => "Repairs to the dyke and to the pumping station{gap}{amount}{unit}")
  expect sentences_in(rows.join("\n")).size == rows.size
}

test "extra spaces in wrapped prose don't make a table" {
  line = each(
    "The  river  rose  for  3  days  and  then  flooded",
    "The river rose for three days and nights.  In 2026",
    "1.   The river rose for three days and nights in 2026",
  )
  expect sentences_in("{line}\nPort Ellen.").count(sentence => sentence.starts_paragraph) == 1
}

test "a row that starts with | is never joined to the line before, whatever either holds" {
  before = each(
    "| Wages of the staff at the northern depots | 500 |",
    "| Wages of the staff at the northern depots | unknown",
    "The costs of the year at the northern depots were these",
    "- the costs of the year at the northern depots",
  )
  row = each("| Repairs | 700 |", "|repairs|700|", "| Repairs | unknown", "|---|---|", "| | |")
  expect parted("{before}\n{each("", "  ")}{row}") == "¶{before}¶{row}"
}
