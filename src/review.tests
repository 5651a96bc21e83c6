import ./helpers { document_in }

test "a wrong figure shows in either of two sentences that another translation joined" {
  (first, second, wrong_sentence) = each((13, 40, 0), (12, 41, 1))
  review = Review(document_in("en", "Selby has 12 pumps in all. Torvik has 40 boats in all."), [
    document_in("fr", "Selby a 12 pompes en tout, et Torvik a 40 bateaux en tout."),
    document_in("de", "Selby hat {first} Pumpen insgesamt. Torvik hat {second} Boote insgesamt."),
  ])

  expect review.passages.size == 1 and review.translations[0].findings[0].is_empty()
  wrong = review.translations[1].findings[0].filter(finding => finding.problem is :figures(_))
  expect wrong.map(finding => finding.group.original.start) == [wrong_sentence]
}
