import ./helpers { one_to_one }

fn strip_text(passage_count: Size, problems: [(Size, Problem)], width: Size) -> Text {
  var findings = List.filled(passage_count, List<Finding>())
  for (at, problem) in problems {
    findings[at].push(Finding { group: one_to_one(at, at), problem })
  }

  strip(findings, width).map(column => drawn(column).text).join("")
}

test "a short text is stretched over the strip" {
  expect strip_text(4, [(1, :omitted), (3, :weak(:lengths_differ))], 8) == "··−−··~~"
}

test "the gravest problem in a column is the one that shows" {
  expect strip_text(40, [(0, :weak(:lengths_differ)), (1, :omitted), (2, :added), (39, :added)], 4)
    == "−··+"
}

test "a single finding always shows, under the pointer" (before: u8, after: u8, spare_width: u8) {
  (count, width) = (Int(before) + after + 1, Int(spare_width) + 1)
  expect strip_text(count, [(before, :added)], width).char_list()[column_of(before, count, width)]
    == '+'
}
