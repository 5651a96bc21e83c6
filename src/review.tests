import ./helpers { document_in }

test "a wrong figure shows in either of two sentences that another translation joined" {
  (first, second, wrong_sentence) = each((13, 40, 0), (12, 41, 1))
  review = Review(document_in("en", "Selby has 12 pumps in all. Torvik has 40 boats in all."), [
    document_in("fr", "Selby a 12 pompes en tout, et Torvik a 40 bateaux en tout."),
    document_in("de", "Selby hat {first} Pumpen insgesamt. Torvik hat {second} Boote insgesamt."),
  ])

  expect review.passages.size == 1 and review.translations[0].findings[0].is_empty()
  wrong = review.translations[1].findings[0].filter(finding => finding.problem is :figures(_))
  expect wrong.map(finding => finding.group.original.start) == [wrong_sentence]
}

// A sentence for each amount, which is in thousandths.
fn amounts_text(word: Str, amounts: [i32], group: Str, point: Str) -> Text {
  sentences = amounts.map(amount => {
    size = Int(amount).abs()
    whole = (size / 1000).with_commas().replace(",", group)
    "{word} {if amount < 0 { "-" } else { "" }}{whole}{point}{(size % 1000).zero_pad(3)} total."
  })

  sentences.join("\n\n")
}

type Amounts = List<i32> where 1 <= it.size <= 8

test "a decimal comma raises no alarm, and a changed last digit raises just one" (
  amounts: Amounts,
  pick: u8,
) {
  (tag, group) = each(("de", "."), ("de", " "), ("fr", "\u{202f}"), ("sv", ""))
  original = document_in("en", amounts_text("Paid", amounts, ",", "."))
  wrong = pick % amounts.size
  var changed = copy amounts
  changed[wrong] = changed[wrong] ^ 1
  review = Review(original, [
    document_in(tag, amounts_text("Paid", amounts, group, ",")),
    document_in(tag, amounts_text("Paid", changed, group, ",")),
  ])

  expect review.translations[0].findings.all(found => found.is_empty())
  alarms = review.translations[1].findings.flat_map(
    found => found.filter(finding => finding.problem is not :weak(_))
  )
  expect alarms.size == 1 and alarms[0].problem is :figures(_)
  expect alarms[0].group.original.has(wrong)
}

test "any mix of figures and marks can be read, and agrees with itself" (picks: List<u8>) {
  pieces =
    "10|0|234|５|．|.|,|'| |  |\t|\n|\n\n|-|−|– |$|EUR|m|万|億| million|½|⁻|⁶|[|]|(|)|#|A|。".split(
      '|'
    ).list() + ["|", " | ", "e", "E+", " × "]
  text = "{picks.map(pick => pieces[pick % pieces.size]).join("")}x"
  document = document_in(each("en", "de", "ja"), text)
  review = Review(document, [document, document_in("fr", text)])
  expect review.translations[0].findings.all(found => found.is_empty())
}
