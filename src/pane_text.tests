import ./columns
import ./helpers { Ruling, document_in, figure_notes, notes_by_passage, one_to_one }

test "figures in each other's columns get one note, which names both columns" {
  (original, swapped, faithful) = each(
    ("Fares\t1,200.5\t1,300", "Billets\t1 300\t1 200,5", "Billets\t1 200,5\t1 300"),
    ("| Fares | 1,200.5 | 1,300 |", "| Billets | 1 300 | 1 200,5 |", "|Billets|1 200,5|1 300|"),
    ("Fares     1,200.5  1,300", "Billets   1 300    1 200,5", "Billets   1 200,5  1 300"),
  )
  expect figure_notes(original, "fr", swapped) == [
    "≠ column 2 has 1 300 where the original has 1 200,5; "
      + "column 3 has 1 200,5 where the original has 1 300",
  ]
  expect figure_notes(original, "fr", faithful) == []
}

test "an empty cell counts" {
  expect figure_notes("| Grants | | 200 |", "fr", "| Aides | 200 | |")
    == ["≠ column 2 has 200, which the original lacks; column 3 lacks the original's 200"]
}

test "order doesn't count within a cell, in prose, or between rows of different lengths" {
  (original, french) = each(
    ("Staff on 31 March 2026\t40\t42", "Effectif 2026, au 31 mars\t40\t42"),
    ("Fares\t10\t20", "Billets\tHT\t20\t10"),
    ("It rose by 10 in 2026.", "En 2026 : hausse de 10."),
  )
  expect figure_notes(original, "fr", french) == []
}

// The columns that the notes name, in order.
fn named_columns(notes: [Text]) -> List<Int> {
  notes.flat_map(note => note.split_text("column ")[1..]
    .map(rest => { rest.cut(' ').0.to_int() else panic("no column in {note}") }))
}

// No two of these cells agree, and each one's English and German do.
const amounts: List<(Text, Text)> = [
  ("", ""),
  ("7", "7"),
  ("-7", "-7"),
  ("1,200.5", "1.200,5"),
  ("1,300", "1 300"),
  ("7 / 40", "40 / 7"),
  ("7 / 7", "7 / 7"),
  ("2026-12-31", "31.12.2026"),
]

type Picks = List<(u8, u8?)> where 1 <= it.size <= 6

test "a row's note names just the columns whose cells differ, however the rows are written" (
  rulings: (Ruling, Ruling),
  picks: Picks,
  has_label: Bool,
) {
  // Only tabs and bars show that a row begins with an empty cell.
  is_bare = not has_label and rulings.0.blank == "" and rulings.1.blank == ""
  var english: List<Text> = [if is_bare { "" } else { "Fares" }]
  var german: List<Text> = [if is_bare { "" } else { "Fahrgeld" }]
  var expected = List<Int>()
  for (pick, changed) in picks {
    (ours, theirs) = (pick % amounts.size, (changed else pick) % amounts.size)
    english.push(amounts[ours].0)
    german.push(amounts[theirs].1)
    if ours != theirs { expected.push(english.size) }
  }

  // With no figure, a line of dashes is no row, and a line of tabs is blank.
  for (cells, ruling) in [(english, rulings.0), (german, rulings.1)] {
    is_empty = cells[1..].all(cell => cell == "")
    if is_empty and (ruling.blank != "" or (is_bare and ruling is :tabs)) { return }
  }

  original = document_in("en", rulings.0.row(english))
  translation = document_in("de", rulings.1.row(german))
  matched = columns.mismatches(original, translation, [one_to_one(0, 0)])[0]
  finding = Finding { group: one_to_one(0, 0), problem: :figures(matched) }
  expect named_columns([notes.of_finding(finding, original, translation)]) == expected

  // The aligner needn't match rows that differ, but then it shows both as having no partner.
  shown = notes_by_passage(original, translation).flat_map(each => each)
  if not expected.is_empty() and symbols_of(shown) is "−+" | "+−" { return }

  alarms = shown.filter(note => note.starts_with("≠"))
  expect named_columns(alarms) == expected and alarms.size == min(expected.size, 1)
}

fn symbols_of(notes: [Text]) -> Text { notes.map(note => note.first_chars(1)).join("") }

test "two rows with no figure in common and unlike lengths are shown as omitted and added" {
  (english, german) = each(
    ("||1,200.5|1,200.5|", "\t\t7"),
    ("|\tFares\t|  1,200.5\t|  1,200.5\t|  -7\t|  7 / 40\t\t|", "Fahrgeld\t\t\t\t"),
  )
  shown = notes_by_passage(document_in("en", english), document_in("de", german))
  expect shown.map(notes => symbols_of(notes)) == ["−", "+"]
}

test "a row keeps its columns, wherever its full stops are and whatever is around it" {
  ruling = each(Ruling.all)
  (english, german) = each(
    ("Staff on 31 Dec. 2026", "Personal 2026, am 31. Dezember"),
    ("Staff were cut in 2026. All are at Selby", "Personal wurde abgebaut. 2026 alle in Selby"),
    ("Staff at the depots and stations in the north", "Personal"),
  )
  (before, after) = each(("", ""), ("Selby\n", "\nSelby"), ("", "\nin Selby"))
  original = "{before}{ruling.row([english, "40", "42"])}{after}"
  (faithful, swapped) = (ruling.row([german, "40", "42"]), ruling.row([german, "42", "40"]))
  expect figure_notes(original, "de", "{before}{faithful}{after}") == []
  expect named_columns(figure_notes(original, "de", "{before}{swapped}{after}")).last_items(2)
    == [2, 3]
}

test "a sentence that's omitted from a cell still stands alone" {
  original = "Selby\tThe dyke failed in 2019. The mayor resigned after 14 years. It holds now.\t40"
  german = "Selby\tDer Deich brach 2019. Er hält jetzt.\t40"
  expect notes_by_passage(document_in("en", original), document_in("de", german))
    == [[], ["− omitted: “The mayor resigned afte…”"], [], []]
}

test "a paragraph that's numbered or indented with a tab is prose" {
  (start, end) = each(("2.1\t", ""), ("(a)\t", ""), ("\t\t", ""), ("", "\t"))
  original = "{start}Selby has 12 pumps in all. Torvik has 40 boats in all.{end}"
  german = "{start}Selby hat 40 Pumpen insgesamt. Torvik hat 12 Boote insgesamt.{end}"
  expect figure_notes(original, "de", german)
    == ["≠ has 40 where the original has 12", "≠ has 12 where the original has 40"]
}

test "a loss in brackets differs from a profit, and agrees with a minus sign" {
  original = "Net result\t(1,200)\t300"
  expect figure_notes(original, "de", "Ergebnis\t1.200\t300")
    == ["≠ column 2 has 1.200 where the original has -1.200"]
  expect figure_notes(original, "de", "Ergebnis\t{each("-1.200", "(1.200)")}\t300") == []
}

test "brackets give no sign in prose, or in a row's first cell" {
  (english, german) = each(
    ("The board (5) met in May.", "Der Vorstand, 5 Personen, tagte im Mai."),
    ("(1)\tFares\t300", "1\tFahrgeld\t300"),
  )
  expect figure_notes(english, "de", german) == []
}

test "a number that fills a later cell with its brackets reads as if it had a minus sign" (
  ruling: Ruling,
  amount: u32,
  pick: u8,
  cells_before: u8,
) {
  forms = "(N)|( N )|（N）|(-N)|($N)|$(N)|US$ (N)|(EUR N)|(N €)|(N) €|(N\u{a0}zł)|(N円)|(N%)|(N %)|(N)％".split(
    '|'
  ).list()
  size = (Int(amount) + 1).with_commas()
  before = List<Text>.filled(cells_before % 3 + 1, "Net")
  original = ruling.row(before + [forms[pick % forms.size].replace("N", "{size}.5"), "300"])
  german = "{size.replace(",", ".")},5"
  expect figure_notes(original, "de", ruling.row(before + ["-{german}", "300"])) == []
  expect figure_notes(original, "de", ruling.row(before + [german, "300"]))
    == ["≠ column {before.size + 1} has {german} where the original has -{german}"]
}

test "brackets keep their sign around a sum in millions, or digits in another notation" {
  (english, german) = each(
    ("1.2 million", "1,2 Mio. €"),
    ("$5m", "5 Millionen"),
    ("3.2", "3.2"),
    ("1,200.5", "1,200.5"),
    ("1,200,500", "1,200,500"),
  )
  original = "\t({english})\t"
  expect figure_notes(original, "de", "\t{each("({german})", "-{german}")}\t") == []
  expect named_columns(figure_notes(original, "de", "\t{german}\t")) == [2]
}

test "a loss in bold or with a footnote's asterisk is still a loss" {
  bold = "| Net result | **(1,200)** |"
  expect figure_notes(bold, "de", "| Ergebnis | **1.200** |")
    == ["≠ column 2 has 1.200 where the original has -1.200"]
  expect figure_notes(bold, "de", "| Ergebnis | **-1.200** |") == []
  expect figure_notes("| Net result | (1,200)* |", "de", "| Ergebnis | -1.200* |") == []
}

test "asterisks may stand around or after a loss, inside or outside its brackets and its sign" {
  ruling = each(Ruling.all)
  (cell, value) = each(
    ("*(5)*", "5"),
    ("(5) **", "5"),
    ("(5*)", "5"),
    ("(**5**)", "5"),
    ("**$(5)**", "5"),
    ("**(5)** €*", "5"),
    ("(5%)*", "5"),
    ("**(1.2 million)**", "1,2 Mio"),
  )
  original = ruling.row(["Net", cell, "300"])
  expect figure_notes(original, "de", ruling.row(["Netto", "-{value}", "300"])) == []
  expect named_columns(figure_notes(original, "de", ruling.row(["Netto", value, "300"]))) == [2]
}

test "no other brackets give a sign" {
  ruling = each(Ruling.all)
  cell = each(
    "[5]",
    "(5",
    "5)",
    "(5 staff)",
    "(5 m)",
    "(see 5)",
    "up (5)",
    "(5) net",
    "**(5)** net",
    "*(5)",
    "(5)*(7)",
    "($5%)",
    "(5) (7)",
    "(5-7)",
    "(31.12.2026)",
  )
  bare = cell.replace("(", "").replace(")", "").replace("[", "").replace("]", "")
  expect figure_notes(ruling.row(["(9)", cell, "300"]), "en", ruling.row(["9", bare, "300"])) == []
}

test "an omitted sentence stands alone after one that ends with Annex B" {
  original = "The costs are set out in Annex B. The board rejected them. "
    + "Work starts in May and goes on until the end of the year."
  german = "Die Kosten sind in Anhang B dargestellt. "
    + "Die Arbeiten beginnen im Mai und dauern bis Jahresende."
  expect notes_by_passage(document_in("en", original), document_in("de", german))
    == [[], ["− omitted: “The board rejected them.”"], []]
}

test "an omitted sentence stands alone after one that ends with the word no" {
  original = "The board was asked and said no. The chair resigned after 14 years. "
    + "Work starts in May and goes on until the end of the year."
  german = "Der Vorstand wurde gefragt und sagte nein. "
    + "Die Arbeiten beginnen im Mai und dauern bis Jahresende."
  expect notes_by_passage(document_in("en", original), document_in("de", german))
    == [[], ["− omitted: “The chair resigned afte…”"], []]
}

test "1e-5 differs from 1e5, and agrees with its other spellings" {
  original = "The limit is 1e-5 per litre."
  expect figure_notes(original, "de", "Die Grenze ist 1e5 je Liter.")
    == ["≠ has 100.000 where the original has 0,00001"]
  expect figure_notes(original, "de", "Die Grenze ist {each("0,00001", "1,0E-5")} je Liter.") == []
}

test "a number and its power of ten are one figure" {
  original = "The doses were 2 × 10⁶ and 3 × 10⁴ cells."
  expect figure_notes(original, "de", "Die Dosen waren 2 × 10⁴ und 3 × 10⁶ Zellen.")
    == ["≠ has 20.000; 3.000.000 where the original has 2.000.000; 30.000"]
  expect figure_notes(original, "de", "Die Dosen waren 2 Millionen und 30.000 Zellen.") == []
}

test "a French ordinal has no exponent" {
  expect figure_notes("It dates from the 12th-13th century.", "fr", "Il date du 12e-13e siècle.")
    == []
}

test "rows with just one cell filled keep their columns, however long they are" {
  heading = "Grants to the depots and stations in the north"
  (first, ours, theirs) = each(
    ("{heading}\t\t", "\t\t200", "\t200\t"),
    ("{heading}\t\t", "\t200\t", "\t\t200"),
    ("{heading}\t", "\t200", "200\t"),
  )
  notes = figure_notes("{first}\n{ours}", "en", "{first}\n{theirs}")
  expect named_columns(notes) == if ours.count("\t") == 2 { [2, 3] } else { [1, 2] }
}

test "four digits that were written without a group mark get none in a note" {
  (written, noted) = each(
    ("2026", "2026"),
    ("-2026", "-2026"),
    ("2026.5", "2026,5"),
    ("2,026", "2.026"),
    ("20260", "20.260"),
    ("2 thousand", "2.000"),
    ("2026 thousand", "2.026.000"),
  )
  expect figure_notes("It was {written} in all.", "de", "Es waren 2025 oder 1.999.")
    == ["≠ has 2025; 1.999 where the original has {noted}"]
}

test "a wrapped quotation shows each of its marks, and underlines just its wrong figure" {
  german = "> Der Damm am Fluss hält seit 2020.\n> Er kostete nach Angaben der Stadt\n> genau 205\n> Millionen Euro."
  original = "> The dam on the river has held since 2020. The city says it cost 250 million euros."
  board = Board(Review(document_in("en", original), [document_in("de", german)]))
  runs = of_translation(board, 0, 1, 200)[0].runs
  expect runs.map(run => run.text).join("")
    == "> Er kostete nach Angaben der Stadt > genau 205 > Millionen Euro."
  expect runs.filter(run => run.style.underline).map(run => run.text) == ["205"]
}
