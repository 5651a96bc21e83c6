test "every built-in language has a notation" {
  expect Language.find(each(BuiltIn.all).name) is not none
}

test "any other language needs its notation declared" {
  tag = each("fi", "de-CH")
  expect Language.find(tag) is none
  expect Language.find(tag, Notation.from_sample("1'234.5"))?.notation.example() == "1'234.5"
}

test "a declared notation replaces the built-in one" {
  expect Language.find("es", Notation.from_sample("1,234.5"))?.notation.decimal_mark == '.'
}
