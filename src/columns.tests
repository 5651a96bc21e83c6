import ./findings { Finding }
import ./helpers { Ruling, document_in, figure_notes, named_columns, notes_by_passage, one_to_one }
import ./notes

test "figures in each other's columns get one note, which names both columns" {
  (original, swapped, faithful) = each(
    ("Fares\t1,200.5\t1,300", "Billets\t1 300\t1 200,5", "Billets\t1 200,5\t1 300"),
    ("| Fares | 1,200.5 | 1,300 |", "| Billets | 1 300 | 1 200,5 |", "|Billets|1 200,5|1 300|"),
    ("Fares     1,200.5  1,300", "Billets   1 300    1 200,5", "Billets   1 200,5  1 300"),
  )
  expect figure_notes(original, "fr", swapped) == [
    "≠ column 2 has 1 300 where the original has 1 200,5; "
      + "column 3 has 1 200,5 where the original has 1 300",
  ]
  expect figure_notes(original, "fr", faithful) == []
}

test "an empty cell counts" {
  expect figure_notes("| Grants | | 200 |", "fr", "| Aides | 200 | |")
    == ["≠ column 2 has 200, which the original lacks; column 3 lacks the original's 200"]
}

test "order doesn't count within a cell, in prose, or between rows of different lengths" {
  (original, french) = each(
    ("Staff on 31 March 2026\t40\t42", "Effectif 2026, au 31 mars\t40\t42"),
    ("Fares\t10\t20", "Billets\tHT\t20\t10"),
    ("It rose by 10 in 2026.", "En 2026 : hausse de 10."),
  )
  expect figure_notes(original, "fr", french) == []
}

// No two of these cells agree, and each one's English and German do.
const amounts: List<(Text, Text)> = [
  ("", ""),
  ("7", "7"),
  ("-7", "-7"),
  ("1,200.5", "1.200,5"),
  ("1,300", "1 300"),
  ("7 / 40", "40 / 7"),
  ("7 / 7", "7 / 7"),
  ("2026-12-31", "31.12.2026"),
]

type Picks = List<(u8, u8?)> where 1 <= it.size <= 6

test "a row's note names just the columns whose cells differ, however the rows are written" (
  rulings: (Ruling, Ruling),
  picks: Picks,
  has_label: Bool,
) {
  // Only tabs and bars show that a row begins with an empty cell.
  is_bare = not has_label and rulings.0.blank == "" and rulings.1.blank == ""
  var english: List<Text> = [if is_bare { "" } else { "Fares" }]
  var german: List<Text> = [if is_bare { "" } else { "Fahrgeld" }]
  var expected = List<Int>()
  for (pick, changed) in picks {
    (ours, theirs) = (pick % amounts.size, (changed else pick) % amounts.size)
    english.push(amounts[ours].0)
    german.push(amounts[theirs].1)
    if ours != theirs { expected.push(english.size) }
  }

  // With no figure, a line of dashes is no row, and a line of tabs is blank.
  for (cells, ruling) in [(english, rulings.0), (german, rulings.1)] {
    is_empty = cells[1..].all(cell => cell == "")
    if is_empty and (ruling.blank != "" or (is_bare and ruling is :tabs)) { return }
  }

  original = document_in("en", rulings.0.row(english))
  translation = document_in("de", rulings.1.row(german))
  matched = mismatches(original, translation, [one_to_one(0, 0)])[0]
  finding = Finding { group: one_to_one(0, 0), problem: :figures(matched) }
  expect named_columns([notes.of_finding(finding, original, translation)]) == expected

  // The aligner needn't match rows that differ, but then it shows both as having no partner.
  shown = notes_by_passage(original, translation).flat_map(each => each)
  if not expected.is_empty() and initials(shown) is "−+" | "+−" { return }

  alarms = shown.filter(note => note.starts_with("≠"))
  expect named_columns(alarms) == expected and alarms.size == min(expected.size, 1)
}

fn initials(notes: [Text]) -> Text { notes.map(note => note.first_chars(1)).join("") }

test "two rows with no figure in common and unlike lengths are shown as omitted and added" {
  (english, german) = each(
    ("||1,200.5|1,200.5|", "\t\t7"),
    ("|\tFares\t|  1,200.5\t|  1,200.5\t|  -7\t|  7 / 40\t\t|", "Fahrgeld\t\t\t\t"),
  )
  shown = notes_by_passage(document_in("en", english), document_in("de", german))
  expect shown.map(notes => initials(notes)) == ["−", "+"]
}

test "a row keeps its columns, wherever its full stops are and whatever is around it" {
  ruling = each(Ruling.all)
  (english, german) = each(
    ("Staff on 31 Dec. 2026", "Personal 2026, am 31. Dezember"),
    ("Staff were cut in 2026. All are at Selby", "Personal wurde abgebaut. 2026 alle in Selby"),
    ("Staff at the depots and stations in the north", "Personal"),
  )
  (before, after) = each(("", ""), ("Selby\n", "\nSelby"), ("", "\nin Selby"))
  original = "{before}{ruling.row([english, "40", "42"])}{after}"
  (faithful, swapped) = (ruling.row([german, "40", "42"]), ruling.row([german, "42", "40"]))
  expect figure_notes(original, "de", "{before}{faithful}{after}") == []
  expect named_columns(figure_notes(original, "de", "{before}{swapped}{after}")).last_items(2)
    == [2, 3]
}

test "rows with just one cell filled keep their columns, however long they are" {
  heading = "Grants to the depots and stations in the north"
  (first, ours, theirs) = each(
    ("{heading}\t\t", "\t\t200", "\t200\t"),
    ("{heading}\t\t", "\t200\t", "\t\t200"),
    ("{heading}\t", "\t200", "200\t"),
  )
  notes = figure_notes("{first}\n{ours}", "en", "{first}\n{theirs}")
  expect named_columns(notes) == if ours.count("\t") == 2 { [2, 3] } else { [1, 2] }
}
