test "a sample declares a notation" {
  sample = each("1,234.5", "1.234,5", "1 234,5", "1'234.5", "1234,5", "1,23,456.7")
  expect Notation.from_sample(sample)?.example() == sample
}

test "a sample may show two group marks" {
  notation = Notation.from_sample("1 234.567,8") else panic("refused")
  expect notation.is_group_mark(each(' ', '.', '\u{202f}'))
  expect not notation.is_group_mark(',')
}

test "a sample that leaves any doubt is refused" {
  sample = each("", "1234", "1,234", "1,234,567", "1.234.5", "1 234", ",5", "1,", "1x5", "12,34.5")
  expect Notation.from_sample(sample) is none
}

test "a value is written in the notation" {
  notation = Notation.from_sample("1.234,5") else panic("refused")
  expect notation.format(Value(true, [1, 2, 3, 4, 5], -1)) == "-1.234,5"
  expect notation.format(Value(false, [1, 2], 7)) == "120.000.000"
  expect notation.format(Value(false, [5], -3)) == "0,005"
  expect notation.format(Value(false, [0], 0)) == "0"
}
