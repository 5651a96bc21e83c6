import ./columns
import ./document { Document, Sentence }
import ./helpers {
  alignment_of, document_in, english, french, german, notes_by_passage, original_of, prose,
  spellings, without,
}

fn all_findings(original: Document, translation: Document) -> List<Finding> {
  findings_of(original, translation, aligner.align(original.sentences, translation.sentences))
}

fn findings_of(original: Document, translation: Document, aligned: Aligned) -> List<Finding> {
  groups = aligned.alignment.groups
  of_groups(aligned, columns.mismatches(original, translation, groups), Span {
    start: 0,
    end: groups.size,
  })
}

fn described(original: Document, translation: Document) -> List<Text> {
  summaries(all_findings(original, translation))
}

fn summaries(found: [Finding]) -> List<Text> {
  found.map(finding => match finding.problem {
    :omitted => if finding.continues_run { "still omitted" } else { "omitted" }
    :added => if finding.continues_run { "still added" } else { "added" }
    :figures(differing) => {
      ours = spellings(differing.flat_map(each => each.difference.original))
      "{ours} / {spellings(differing.flat_map(each => each.difference.translation))}"
    }
    :weak(doubt) => "{doubt.name}"
  })
}

test "the mistakes in the samples are found" {
  // The last is recommendation (b). It's sound, but by length alone its second half could be added.
  expect described(english(), german())
    == ["212.6 / 221,6", "omitted", "lengths_differ", "loose_sentence"]
  expect described(english(), french())
    == ["1,750 / 1,750", "omitted", "still omitted", "still omitted", "added"]
}

test "a faithful translation has no findings" {
  name = each("transit.de", "transit.fr", "forest.de", "forest.es")
  expect described(original_of(name), prose(name)) == []
}

test "a text has no findings against itself" {
  document = each(english(), german(), french())
  expect described(document, document) == []
}

test "a figure may move to the other half of a split sentence" {
  original =
    document_in("en", "In 2026 the town of Selby spent 4.5 of its 12 grants on the new dyke.")
  translation = document_in("de", "Selby erhielt 12 Zuschüsse. Davon gingen 2026 4,5 in den Deich.")
  expect described(original, translation) == []
}

test "a match can be weak and have figures that differ" {
  original = document_in("en", "It rained. The river rose by 3.5 metres.")
  translation = document_in("de", "Es regnete. Der Fluss stieg um 5,3 Meter.")
  aligned = Aligned { alignment: alignment_of([(2, 2)]), doubts: [:lengths_differ] }
  expect summaries(findings_of(original, translation, aligned)) == ["3.5 / 5,3", "lengths_differ"]
}

test "a run is of omitted or of added sentences, never both, and a match ends it" {
  text = document_in("en", "It rained. ".repeat(5))
  alignment = alignment_of([(1, 0), (1, 0), (0, 1), (0, 1), (1, 0), (1, 1), (1, 0), (0, 1)])
  aligned = Aligned { alignment, doubts: List.filled(8, none) }
  expect summaries(findings_of(text, text, aligned))
    == ["omitted", "still omitted", "added", "still added", "omitted", "omitted", "added"]
}

// Finnish isn't built in.
fn finnish(text: Str) -> Document { document_in("fi", text, "1 234,5") }

test "words for millions are left out if one language's aren't known" {
  original = document_in("en", "It cost 1.5 million euros.")
  expect described(original, finnish("Se maksoi 1,5 miljoonaa euroa.")) == []
  expect described(original, finnish("Se maksoi 15 miljoonaa euroa.")) == ["1.5 / 15"]

  misspelled = document_in("de", "Es kostete 1.5 Millionen Euro.")
  expect described(misspelled, finnish("Se maksoi 1.5 miljoonaa euroa.")) == []
}

test "wherever a sentence is taken out of a sample, something new is found within two groups" {
  set_time_limit(120s)
  name = each("flood.de", "flood.fr", "transit.de", "transit.fr", "forest.de", "forest.es")
  (original, whole) = (original_of(name).sentences, prose(name).sentences)
  aligned = aligner.align(original, whole)
  for at, group in aligned.alignment.groups {
    if group.original.size() != 1 or group.translation.size() != 1 { continue }

    cut = without(whole, group.translation)
    groups = aligned.alignment.groups
    near = Span {
      start: groups[max(at - 2, 0)].original.start,
      end: groups[min(at + 2, groups.size - 1)].original.end,
    }

    expect problems_near(original, cut, near)
      .any(problem => not problems_near(original, whole, near).has(problem))
  }
}

test "an omitted sentence that has a figure always has a finding of its own" {
  set_time_limit(120s)
  name = each("flood.de", "flood.fr", "transit.de", "transit.fr", "forest.de", "forest.es")
  (original, whole) = (original_of(name), prose(name))
  for group in aligner.align(original.sentences, whole.sentences).alignment.groups {
    if group.is_lone()
        or original.sentences[group.original.start..group.original.end].all(
          each => each.figures.is_empty()
        ) {
      continue
    }

    cut = Document { ..whole, sentences: without(whole.sentences, group.translation) }
    found = all_findings(original, cut).filter(finding => finding.problem is not :weak(_))
    for at in group.original.start..group.original.end {
      expect original.sentences[at].figures.is_empty()
        or found.any(finding => finding.group.original.has(at))
    }
  }
}

// Each problem with the position of its first sentence in the original.
fn problems_near(
  original: [Sentence],
  translation: [Sentence],
  near: Span,
) -> List<(Size, Problem)> {
  blank = document_in("en", "")
  all_findings(
    Document { ..blank, sentences: original },
    Document { ..blank, sentences: translation },
  )
    .map(finding => (finding.group.original.start, finding.problem))
    .filter(((start, _)) => near.has(start))
}

test "figures that changed places between two rows of a table differ in both" {
  original = document_in("en", "Repairs\t1,250\t310\nWages\t4,730\t580\nFuel\t920\t77")
  translation = document_in("de", "Reparaturen\t4.730\t580\nLöhne\t1.250\t310\nDiesel\t920\t77")
  expect described(original, translation).filter(finding => finding.has('/'))
    == ["1,250 310 / 4.730 580", "4,730 580 / 1.250 310"]
}

// A sentence for each entry, of lengths that vary, which ends with that entry.
fn report(word: Str, entries: [Text], gap: Str) -> Text {
  List.filled_by(entries.size, at => "{word.repeat(5 + at * 5 % 7)}{entries[at]}.").join(gap)
}

test "two sentences that have each other's figures both get a finding" (
  place: u8,
  distance: u8,
  second_has_figure: Bool,
  are_paragraphs: Bool,
) {
  set_time_limit(120s)
  first = Int(place % 27)
  second = first + 1 + distance % 3
  var entries = List.filled_by(30, at => "{1001 + 37 * at}")
  if not second_has_figure { entries[second] = "zero" }
  var swapped = copy entries
  swapped.swap(first, second)

  gap = if are_paragraphs { "\n\n" } else { " " }
  found = all_findings(
    document_in("en", report("High ", entries, gap)),
    document_in("de", report("Hoch ", swapped, gap)),
  )
  for at in [first, second] {
    expect found.any(finding => finding.problem is not :weak(_) and finding.group.original.has(at))
  }
}

test "a figure may move with its clause to the next sentence" {
  original = document_in(
    "en",
    "The dyke at Torvik failed, and within 48 hours some 12,400 people had left their homes in "
      + "Selby. Nobody died.",
  )
  translation = document_in(
    "de",
    "Der Deich bei Torvik brach. Binnen 48 Stunden verließen 12.400 Menschen ihre Häuser in Selby, "
      + "doch niemand starb.",
  )
  expect all_findings(original, translation).all(finding => finding.problem is :weak(_))
}

test "lines that begin with a decimal comma are aligned like those that begin with a point" {
  text = List.filled_by(6, at => "{at}.5 metres at the bridge over the river at Selby;\n").join("")
  expect described(document_in("en", text), document_in("de", text.replace(".", ","))) == []
}

test "rows that have each other's figures are compared one by one, whatever their lengths" {
  original = document_in("en", "VAT\t1,250\t310\nWages and salaries of the staff\t4,730\t580")
  translation = document_in("de", "Mehrwertsteuer auf Leistungen\t4.730\t580\nLohn\t1.250\t310")
  expect described(original, translation).count(finding => finding.has('/')) == 2
}

test "long rows between bars are passages of their own, so each shows the other's figure" {
  original = """
    | Wages of the staff at the northern depots | 500 |
    | Repairs to the track and to the signals | 700 |
    """
  translation = """
    | Löhne des Personals der nördlichen Depots | 700 |
    | Reparaturen an den Gleisen und Signalen | 500 |
    """
  passages = notes_by_passage(document_in("en", original), document_in("de", translation))
  expect passages.map(notes => notes.count(note => note.starts_with("≠"))) == [1, 1]
}

test "a balance that loses its sign is reported, though neither notation reads it as a number" {
  original = document_in("de", "Der Saldo betrug -1,200,500 Euro.")
  expect described(original, document_in("fr", "Le solde était de 1,200,500 euros."))
    == ["-1,200,500 / 1,200,500"]
}

test "a row that was joined to its caption is still compared by column" {
  original = document_in("en", "Table 3\n\nFares\t10\t20")
  aligned = Aligned { alignment: alignment_of([(2, 1)]), doubts: [none] }
  (row, expected) = each(("10\t20", "3 / "), ("20\t10", "3 10 20 / 20 10"))
  expect summaries(findings_of(original, document_in("de", "Fahrgeld\t{row}"), aligned))
    == [expected]
}

test "rows are compared by column in a language that isn't built in" {
  original = document_in("en", "Fares\t1.5 million\t(20)")
  expect described(original, finnish("Liput\t1,5 miljoonaa\t-20")) == []
  expect described(original, finnish("Liput\t-20\t1,5 miljoonaa")) == ["1.5 -20 / -20 1,5"]
}
