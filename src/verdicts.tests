test "spacing and wrapping don't count" {
  (one, other) = each(
    ("Der Rat tagte.", " Der\u{a0}Rat \t tagte. "),
    ("Soit 5%: oui!", "Soit 5 % : oui !"),
    ("川は2026年にメーターを超えた。", "川は 2026 年にメー ターを超えた 。"),
  )
  expect wording(one) == wording(other)
}

test "a blank that parts two words or two numbers counts" {
  (one, other) = each(("It is now here.", "It is nowhere."), ("Rooms 1 2", "Rooms 12"))
  expect wording(one) != wording(other)
}
