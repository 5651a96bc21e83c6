import ./figures { Reading }
import ./helpers { Ruling, all_notes, document_in, readings }

test "a minus after a currency counts, though the cell before ends in a figure" {
  gap = each("\t", "   ")
  original = "Net{gap}$120{gap}$-45"
  expect all_notes(original, "de", "Netto{gap}120 ${gap}45 $")
    == ["≠ column 3 has 45 where the original has -45"]
  expect all_notes(original, "de", "Netto{gap}120 ${gap}-45 $") == []
}

test "a cell's full stop doesn't make prose of a row, if three spaces follow it" {
  expect all_notes("Net   (40)   5 million   7", "de", "Netto   (40)   5 Mio.   7") == []
}

// All that can bear on a figure's value from either side.
const pieces =
  "5;1.5;.5;300;½;10³;$;€;USD;kr;-;−;$-45;€-7 €;− 8;(;);(9);*;+;×;m;Million;万;多;Net;Yes."

type Cell = List<(u8, Bool)> where it.size <= 4
type Cells = List<Cell> where 1 <= it.size <= 8

fn written(cell: Cell) -> Text {
  all = pieces.split(';').list()
  cell
    .map(((pick, is_spaced)) => "{all[pick % all.size]}{if is_spaced { " " } else { "" }}")
    .join("")
    .trim()
}

// The figure at the end makes it a row, however it's ruled.
fn readings_at(at: Int, cells: [Text], ruling: Ruling) -> List<Reading> {
  document_in("en", ruling.row([Text("Net")] + cells + [Text("7")])).sentences
    .flat_map(sentence => sentence.figures.filter(figure => figure.cell == at + 1))
    .map(figure => figure.reading)
}

test "a cell's figures have the same values whatever the other cells hold" (
  ruling: Ruling,
  drawn: Cells,
) {
  cells = drawn.map(written)
  for at, cell in cells {
    expect (cells, readings_at(at, cells, ruling)) == (cells, readings_at(0, [cell], :bars))
  }
}

test "no cell of one piece bears on the cell beside it" {
  ruling = each(Ruling.tabs, Ruling.spaces, Ruling.tight_bars)
  alone = pieces.split(';').map(piece => (Text(piece), readings_at(0, [piece], :bars)))
  for (left, in_left) in alone {
    for (right, in_right) in alone {
      cells = [left, right]
      expect (cells, readings_at(0, cells, ruling), readings_at(1, cells, ruling))
        == (cells, in_left, in_right)
    }
  }
}

test "a loss may have its scale inside or outside its brackets" (ruling: Ruling, amount: u16) {
  form = each(
    "(£Nm)",
    "£(N)m",
    "(£N)m",
    "$ (N) million",
    "(N) million €",
    "(N) M€",
    "(N) Mio. £",
    "**£(N)m**",
    "(**N**) million",
    "(N)百万円",
  )
  cell = form.replace("N", "{amount}.5")
  expect readings_at(0, [cell], ruling) == readings("-{amount}500000")
  expect readings_at(0, ["{cell} net"], ruling) == readings("{amount}500000")
}
