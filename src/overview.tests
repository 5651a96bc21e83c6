fn strip_text(passage_count: Size, placed: [(Size, Mark)], width: Size) -> Text {
  var by_passage = List<Mark?>.filled(passage_count, none)
  for (at, shown) in placed { by_passage[at] = shown }
  strip(by_passage, width).map(column => drawn(column).text).join("")
}

test "a short text is stretched over the strip" {
  expect strip_text(4, [(1, :omitted), (3, :weak)], 8) == "··−−··~~"
}

test "the gravest problem in a column is the one that shows" {
  expect strip_text(40, [(0, :weak), (1, :omitted), (2, :added), (39, :added)], 4) == "−··+"
}

test "a single finding always shows, under the pointer" (before: u8, after: u8, spare_width: u8) {
  (count, width) = (Int(before) + after + 1, Int(spare_width) + 1)
  expect strip_text(count, [(before, :added)], width).char_list()[column_of(before, count, width)]
    == '+'
}

test "open findings show before rechecks, errors and what's fine, in that order" {
  (first, second) =
    each((Mark.weak, Mark.recheck), (Mark.recheck, Mark.error), (Mark.error, Mark.fine))
  expect strip_text(4, [(0, first), (1, second), (2, second), (3, first)], 2)
    == first.symbol.repeat(2)
}
