// A language's way of writing numbers.
import ./value { Value }

const spaces: [Char] = [' ', '\u{a0}', '\u{2007}', '\u{2009}', '\u{202f}']

pub type Notation {
  pub readonly decimal_mark: Char,
  group_marks: List<Char>,
  // Whether digits above the thousands may come in twos, as in India's 12,34,567.
  allows_pairs: Bool,
}

// Reads a notation from a sample with a fraction, such as `1.234,5`. The sample `1 234.567,8`
// allows either of its group marks. Returns none if the sample doesn't settle the notation, as
// `1,234` doesn't.
pub fn Notation.from_sample(sample: Str) -> Notation? {
  var marks = List<Char>(), sizes = List<Int>(), size = 0
  for c in sample.chars {
    if c.is_digit() {
      size += 1
    } else {
      marks.push(plain_mark(c))
      sizes.push(replace(edit size, 0))
    }
  }

  decimal_mark = try marks.pop()
  if decimal_mark is not '.' | ',' | '·' | '٫' or marks.has(decimal_mark) { return none }
  if marks.any(mark => mark is not '.' | ',' | ' ' | '\'' | '٬') { return none }
  if size == 0 or (marks.is_empty() and size == 3) { return none }

  allows_pairs = sizes[1..].has(2)
  notation = Notation { decimal_mark, group_marks: marks, allows_pairs }
  if notation.allows_groups(sizes) { notation } else { none }
}

// Typeset spaces and apostrophes mean the same as typed ones.
pub fn plain_mark(c: Char) -> Char {
  if spaces.has(c) { ' ' } else if c == '’' { '\'' } else { c }
}

// A thin or no-break space is only put between digits to hold them together, so it's a group mark
// in every notation.
pub fn Notation.is_group_mark(self, c: Char) -> Bool {
  @group_marks.has(plain_mark(c)) or (c != ' ' and spaces.has(c))
}

// Whether a whole number may be written as groups of these many digits.
pub fn Notation.allows_groups(self, sizes: [Int]) -> Bool {
  first = sizes.first() else return false
  if sizes.size == 1 { return first > 0 }

  middle = sizes[1..sizes.size - 1]
  in_threes = first <= 3 and middle.all(size => size == 3)
  in_pairs = @allows_pairs and first <= 2 and middle.all(size => size == 2)
  first > 0 and sizes[sizes.size - 1] == 3 and (in_threes or in_pairs)
}

// A number in this notation, to remind the user how a document is being read.
pub fn Notation.example(self) -> Text {
  mark = @group_marks.last() else return "1234{@decimal_mark}5"
  if @allows_pairs { "1{mark}23{mark}456{@decimal_mark}7" } else { "1{mark}234{@decimal_mark}5" }
}

// A space is written as a no-break space, so that the number stays on one row.
pub fn Notation.format(self, number: Value, groups_four_digits: Bool = true) -> Text {
  places = max(-number.exponent, 0)
  significant = number.digits.map(digit => "{digit}").join("")
  digits = "{significant}{"0".repeat(max(number.exponent, 0))}".pad_start(places + 1, '0')
  whole_size = digits.size - places
  group_mark = if whole_size > 4 or groups_four_digits { @group_marks.last() } else { none }

  var text = if number.is_negative { "-" } else { "" }
  for at, digit in digits.bytes {
    if at == whole_size { text.push_char(@decimal_mark) }
    if 0 < at < whole_size and (whole_size - at) % 3 == 0 and group_mark is some(mark) {
      text.push_char(if mark == ' ' { '\u{a0}' } else { mark })
    }

    text.push(digit)
  }

  text
}
