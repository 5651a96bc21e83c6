// The exact value of a decimal number of any length.

pub type Digit = Int where 0 <= it <= 9

// The number is `digits` times ten to the power of `exponent`. Each number has just one form, so
// `==` compares by value.
pub type Value {
  pub readonly is_negative: Bool,
  pub readonly digits: List<Digit>,
  pub readonly exponent: Int,
}
  claim if @digits.is_empty() {
    not @is_negative and @exponent == 0
  } else {
    @digits[0] != 0 and @digits[@digits.size - 1] != 0
  }

pub fn Value.new(is_negative: Bool, digits: [Digit], exponent: Int) -> Value {
  claim result.digits.is_empty() == (number(digits) == 0)
  claim if number(digits) != 0 {
    result.is_negative == is_negative
      and result.exponent >= exponent
      and shifted(number(result.digits), result.exponent - exponent) == number(digits)
  }

  var kept = List<Digit>(), end: Size = 0
  for at, digit in digits {
    // Dropping the leading zeros leaves the number as it was.
    invariant end <= kept.size and number(kept) == number(digits[..at])
    invariant kept.is_empty() or (end > 0 and kept[0] != 0 and kept[end - 1] != 0)

    // Only zeros follow `end`, so they can move into the exponent.
    invariant shifted(number(kept[..end]), kept.size - end) == number(kept)

    if digit != 0 or not kept.is_empty() { kept.push(digit) }
    if digit != 0 { end = kept.size }
  }

  if kept.is_empty() { return Value { is_negative: false, digits: [], exponent: 0 } }
  Value { is_negative, digits: copy kept[..end], exponent: exponent + (kept.size - end) }
}

// The whole number that these digits spell.
spec fn number(digits: [Digit]) -> Int {
  claim result >= 0
  claim if digits.size > 0 and digits[0] != 0 { result > 0 }

  last = digits.last() else return 0
  number(digits[..digits.size - 1]) * 10 + last
}

// `n` times ten to the power of `places`.
spec fn shifted(n: Int, places: Int) -> Int {
  claim (result > 0) == (n > 0) and (result == 0) == (n == 0)

  if places <= 0 { n } else { shifted(n, places - 1) * 10 }
}

spec fn signed(is_negative: Bool, n: Int) -> Int {
  if is_negative { -n } else { n }
}

// Two Values are equal exactly when the numbers that they were made from are. Both numbers are
// counted in units of the smaller power of ten, so that they're whole.
pub proof fn equality_is_exact(
  a_is_negative: Bool,
  a: [Digit],
  a_exponent: Int,
  b_is_negative: Bool,
  b: [Digit],
  b_exponent: Int,
) {
  spec unit = min(a_exponent, b_exponent)
  claim (Value.new(a_is_negative, a, a_exponent) == Value.new(b_is_negative, b, b_exponent))
    == (signed(a_is_negative, shifted(number(a), a_exponent - unit))
      == signed(b_is_negative, shifted(number(b), b_exponent - unit)))

  x = Value.new(a_is_negative, a, a_exponent)
  y = Value.new(b_is_negative, b, b_exponent)
  if number(a) != 0 and number(b) != 0 {
    shifts_add_up(number(x.digits), x.exponent - a_exponent, a_exponent - unit)
    shifts_add_up(number(y.digits), y.exponent - b_exponent, b_exponent - unit)
    shift_is_unique(number(x.digits), x.exponent - unit, number(y.digits), y.exponent - unit)
    digits_are_unique(x.digits, y.digits)
  }
}

proof fn shifts_add_up(n: Int, first: Int, second: Int) {
  require first >= 0, second >= 0
  claim shifted(shifted(n, first), second) == shifted(n, first + second)

  if second > 0 { shifts_add_up(n, first, second - 1) }
}

proof fn shift_is_unique(a: Int, a_places: Int, b: Int, b_places: Int) {
  require a % 10 != 0, b % 10 != 0, a_places >= 0, b_places >= 0
  claim if shifted(a, a_places) == shifted(b, b_places) { a == b and a_places == b_places }

  if a_places > 0 and b_places > 0 { shift_is_unique(a, a_places - 1, b, b_places - 1) }
}

proof fn digits_are_unique(a: [Digit], b: [Digit]) {
  require a.is_empty() or a[0] != 0, b.is_empty() or b[0] != 0
  claim if number(a) == number(b) { a == b }

  if a.size > 0 and b.size > 0 { digits_are_unique(a[..a.size - 1], b[..b.size - 1]) }
}
