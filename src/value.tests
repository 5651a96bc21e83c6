test "zeros at either end don't change a value" {
  expect Value(false, [0, 1, 5, 0], -2) == Value(false, [1, 5], -1)
  expect Value(false, [1, 5, 0, 0], 0) == Value(false, [1, 5], 2)
}

test "zero has no sign" { expect Value(true, [0, 0], -1) == Value(false, [0], 0) }

test "the sign and the decimal place count" {
  expect Value(true, [1, 5], 0) != Value(false, [1, 5], 0)
  expect Value(false, [1, 5], -1) != Value(false, [1, 5], 0)
  expect Value(false, [1, 0, 5], 0) != Value(false, [1, 5], 0)
}

test "the hundredth digit counts" {
  nines = List<Digit>.filled(99, 9)
  expect Value(false, nines + [8], -50) != Value(false, nines + [9], -50)
}
