import ./helpers { parted, sentences_in }

test "each item of a list is a paragraph" {
  expect parted("We need:\na) pumps\nb) sand\n- boats\n- rope")
    == "¶We need:¶a) pumps¶b) sand¶- boats¶- rope"
}

test "a paragraph's label is found" {
  sentences =
    sentences_in("# 2.1. Costs\n\n(b) pumps\n\nIV. Plans\n\nA plan. 3 more.\n\n2024 was wet.")
  expect sentences.map(sentence => "{sentence.label() else "-"}")
    == ["2.1", "b", "IV", "-", "-", "-"]
}

test "a list with dashes, and a table that's lined up with spaces, keep their lines apart" {
  line = each(
    "– la réparation de la digue le long du fleuve ;\n",
    "Réparation de la digue et des pompes    1 250    310\n",
  )
  expect sentences_in(line.repeat(6), "fr").size == 6
}

test "a list has a paragraph for each item, whatever its bullet and however it's wrapped" (
  picks: List<u8>,
) {
  bullet = "-*•–—·◦▪‣●■\u{f0b7}".char_list()[each(0..12)]
  (gap, end) = each((" ", ";"), ("\t", ","), ("\u{a0}", "."), ("   ", ""))
  items = picks.first_items(6).map(pick => {
    second_line = if pick % 2 == 0 {
      ""
    } else {
      "\n  and the pumps at the bridge in the lower town"
    }

    "{bullet}{gap}the repair of the dyke along the river bank{second_line}{end}"
  })

  sentences = sentences_in(items.join("\n"))
  expect sentences.all(sentence => sentence.starts_paragraph)
  expect sentences.map(sentence => sentence.text.words().list().join(" "))
    == items.map(item => item.words().list().join(" "))
}

test "a dash in wrapped prose doesn't start an item" {
  expect sentences_in(
    "Der Fluss stieg drei Tage und Nächte lang an\n– und trat über die Ufer.",
    "de",
  ).size == 1
}
