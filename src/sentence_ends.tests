import ./helpers { document_in, notes_by_passage }

test "an omitted sentence stands alone after one that ends with Annex B" {
  original = "The costs are set out in Annex B. The board rejected them. "
    + "Work starts in May and goes on until the end of the year."
  german = "Die Kosten sind in Anhang B dargestellt. "
    + "Die Arbeiten beginnen im Mai und dauern bis Jahresende."
  expect notes_by_passage(document_in("en", original), document_in("de", german))
    == [[], ["− omitted: “The board rejected them.”"], []]
}

test "an omitted sentence stands alone after one that ends with the word no" {
  original = "The board was asked and said no. The chair resigned after 14 years. "
    + "Work starts in May and goes on until the end of the year."
  german = "Der Vorstand wurde gefragt und sagte nein. "
    + "Die Arbeiten beginnen im Mai und dauern bis Jahresende."
  expect notes_by_passage(document_in("en", original), document_in("de", german))
    == [[], ["− omitted: “The chair resigned afte…”"], []]
}
