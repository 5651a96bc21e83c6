import ./helpers { Ruling, figure_notes, named_columns, readings, readings_at }

test "a loss in brackets differs from a profit, and agrees with a minus sign" {
  original = "Net result\t(1,200)\t300"
  expect figure_notes(original, "de", "Ergebnis\t1.200\t300")
    == ["≠ column 2 has 1.200 where the original has -1.200"]
  expect figure_notes(original, "de", "Ergebnis\t{each("-1.200", "(1.200)")}\t300") == []
}

test "brackets give no sign in prose, or in a row's first cell" {
  (english, german) = each(
    ("The board (5) met in May.", "Der Vorstand, 5 Personen, tagte im Mai."),
    ("(1)\tFares\t300", "1\tFahrgeld\t300"),
  )
  expect figure_notes(english, "de", german) == []
}

test "a number that fills a later cell with its brackets reads as if it had a minus sign" (
  ruling: Ruling,
  amount: u32,
  pick: u8,
  cells_before: u8,
) {
  forms = "(N)|( N )|（N）|(-N)|($N)|$(N)|US$ (N)|(EUR N)|(N €)|(N) €|(N\u{a0}zł)|(N円)|(N%)|(N %)|(N)％".split(
    '|'
  ).list()
  size = (Int(amount) + 1).with_commas()
  before = List<Text>.filled(cells_before % 3 + 1, "Net")
  original = ruling.row(before + [forms[pick % forms.size].replace("N", "{size}.5"), "300"])
  german = "{size.replace(",", ".")},5"
  expect figure_notes(original, "de", ruling.row(before + ["-{german}", "300"])) == []
  expect figure_notes(original, "de", ruling.row(before + [german, "300"]))
    == ["≠ column {before.size + 1} has {german} where the original has -{german}"]
}

test "brackets keep their sign around a sum in millions, or digits in another notation" {
  (english, german) = each(
    ("1.2 million", "1,2 Mio. €"),
    ("$5m", "5 Millionen"),
    ("3.2", "3.2"),
    ("1,200.5", "1,200.5"),
    ("1,200,500", "1,200,500"),
  )
  original = "\t({english})\t"
  expect figure_notes(original, "de", "\t{each("({german})", "-{german}")}\t") == []
  expect named_columns(figure_notes(original, "de", "\t{german}\t")) == [2]
}

test "a loss may have its scale inside or outside its brackets" (ruling: Ruling, amount: u16) {
  form = each(
    "(£Nm)",
    "£(N)m",
    "(£N)m",
    "$ (N) million",
    "(N) million €",
    "(N) M€",
    "(N) Mio. £",
    "**£(N)m**",
    "(**N**) million",
    "(N)百万円",
  )
  cell = form.replace("N", "{amount}.5")
  expect readings_at(0, [cell], ruling) == readings("-{amount}500000")
  expect readings_at(0, ["{cell} net"], ruling) == readings("{amount}500000")
}

test "a loss in bold or with a footnote's asterisk is still a loss" {
  bold = "| Net result | **(1,200)** |"
  expect figure_notes(bold, "de", "| Ergebnis | **1.200** |")
    == ["≠ column 2 has 1.200 where the original has -1.200"]
  expect figure_notes(bold, "de", "| Ergebnis | **-1.200** |") == []
  expect figure_notes("| Net result | (1,200)* |", "de", "| Ergebnis | -1.200* |") == []
}

test "asterisks may stand around or after a loss, inside or outside its brackets and its sign" {
  ruling = each(Ruling.all)
  (cell, value) = each(
    ("*(5)*", "5"),
    ("(5) **", "5"),
    ("(5*)", "5"),
    ("(**5**)", "5"),
    ("**$(5)**", "5"),
    ("**(5)** €*", "5"),
    ("(5%)*", "5"),
    ("**(1.2 million)**", "1,2 Mio"),
  )
  original = ruling.row(["Net", cell, "300"])
  expect figure_notes(original, "de", ruling.row(["Netto", "-{value}", "300"])) == []
  expect named_columns(figure_notes(original, "de", ruling.row(["Netto", value, "300"]))) == [2]
}

test "no other brackets give a sign" {
  ruling = each(Ruling.all)
  cell = each(
    "[5]",
    "(5",
    "5)",
    "(5 staff)",
    "(5 m)",
    "(see 5)",
    "up (5)",
    "(5) net",
    "**(5)** net",
    "*(5)",
    "(5)*(7)",
    "($5%)",
    "(5) (7)",
    "(5-7)",
    "(31.12.2026)",
  )
  bare = cell.replace("(", "").replace(")", "").replace("[", "").replace("]", "")
  expect figure_notes(ruling.row(["(9)", cell, "300"]), "en", ruling.row(["9", bare, "300"])) == []
}
