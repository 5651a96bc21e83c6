// Compares the figures of a passage with those of its translation, in any order.
import ./figures { Figure, Reading }
import ./value { Value }

// The figures on each side that the other side lacks.
pub data Difference { original: List<Figure> = [], translation: List<Figure> = [] }

pub fn Difference.is_empty(self) -> Bool { @original.is_empty() and @translation.is_empty() }

pub fn difference(original: [Figure], translation: [Figure]) -> Difference {
  // Each value is reported just as many times as one side has it more than the other.
  claim if are_numbers(original) and are_numbers(translation) {
    every reading: Reading {
      times(result.original, reading)
          == max(times(original, reading) - times(translation, reading), 0)
        and times(result.translation, reading)
          == max(times(translation, reading) - times(original, reading), 0)
    }
  }

  // Even among dates and section numbers, a value that one side has more often is never lost, and
  // nor is one that both have equally often reported on one side alone.
  claim every value: Value {
    is_read_two_ways(value, original, translation)
      or surplus(value, result.original, result.translation)
        == surplus(value, original, translation)
  }

  // What's reported is in the text, and has no partner among what's reported of the other side.
  claim is_within(result.original, original) and is_within(result.translation, translation)
  claim have_no_partners(result.original, result.translation)
  claim have_no_partners(result.translation, result.original)

  var left = copy original, right = copy translation

  // Copies go first, or the 3.2 of "section 3.2" could use up a 3,2 that's meant for another
  // figure.
  cancel_copies(edit left, edit right)
  cancel_copies(edit right, edit left)
  cancel_equals(edit left, edit right)
  cancel_parts(edit left, edit right)
  cancel_parts(edit right, edit left)
  Difference { original: left, translation: right }
}

spec fn are_numbers(found: [Figure]) -> Bool {
  every figure in found { figure.reading is :number(_) }
}

spec fn times(found: [Figure], reading: Reading) -> Int {
  found.count(figure => figure.reading == reading)
}

// How many times a figure holds a value, as its number or as one of its parts.
spec fn uses(reading: Reading, value: Value) -> Int {
  match reading {
    :number(own) => Int(own == value)
    :compound(parts, _) => parts.count(part => part == value)
  }
}

spec fn surplus(value: Value, ours: [Figure], theirs: [Figure]) -> Int {
  ours.sum(figure => uses(figure.reading, value))
    - theirs.sum(figure => uses(figure.reading, value))
}

// Whether two figures are spelled alike, and at least one isn't a number in its notation.
spec fn are_copies(a: Figure, b: Figure) -> Bool {
  (a.reading is :compound(_, _) or b.reading is :compound(_, _))
    and a.spelling == b.spelling
    and a.scale == b.scale
}

// Whether the value is in a copy that the two notations read differently, as 3, 2 and 3.2 all are
// if an English and a German text both have "3.2".
spec fn is_read_two_ways(value: Value, ours: [Figure], theirs: [Figure]) -> Bool {
  any a in ours {
    any b in theirs {
      are_copies(a, b) and uses(a.reading, value) != uses(b.reading, value)
    }
  }
}

spec fn is_within(part: [Figure], whole: [Figure]) -> Bool {
  every figure in part { whole.has(figure) }
}

spec fn have_no_partners(ours: [Figure], theirs: [Figure]) -> Bool {
  every figure in ours {
    (every other in theirs {
      other.reading != figure.reading and not are_copies(figure, other)
    }) and not has_parts(theirs, figure)
  }
}

spec fn numbers(found: [Figure], value: Value) -> Int {
  found.count(figure => figure.reading is :number(own) and own == value)
}

// Whether the figure is a compound, and there's a separate number for each of its parts.
spec fn has_parts(found: [Figure], figure: Figure) -> Bool {
  figure.reading is :compound(parts, _)
    and every part in parts { numbers(found, part) >= parts.count(each => each == part) }
}

spec fn spelled(found: [Figure], spelling: Text) -> Int {
  found.count(figure => figure.spelling == spelling)
}

fn cancel_equals(edit ours: List<Figure>, edit theirs: List<Figure>) {
  claim is_within(ours, old ours) and is_within(theirs, old theirs)
  claim every value: Value {
    surplus(value, ours, theirs) == surplus(value, old ours, old theirs)
  }

  claim every reading: Reading {
    times(ours, reading) == max(times(old ours, reading) - times(old theirs, reading), 0)
      and times(theirs, reading) == max(times(old theirs, reading) - times(old ours, reading), 0)
  }

  var unmatched = List<Figure>()
  for at, figure in ours {
    invariant is_within(unmatched, ours) and is_within(theirs, old theirs)
    invariant every value: Value {
      surplus(value, unmatched, theirs) == surplus(value, ours[..at], old theirs)
    }

    invariant every reading: Reading {
      times(unmatched, reading) == max(times(ours[..at], reading) - times(old theirs, reading), 0)
        and times(theirs, reading)
          == max(times(old theirs, reading) - times(ours[..at], reading), 0)
    }

    if not remove_first(edit theirs, other => other.reading == figure.reading) {
      unmatched.push(figure)
    }
  }

  ours = unmatched
}

// A section's number is spelled 3.2 even in a language where that isn't a number.
fn cancel_copies(edit ours: List<Figure>, edit theirs: List<Figure>) {
  claim if are_numbers(old ours) { ours == old ours and theirs == old theirs }
  claim is_within(ours, old ours) and is_within(theirs, old theirs)
  claim every value: Value {
    is_read_two_ways(value, old ours, old theirs)
      or surplus(value, ours, theirs) == surplus(value, old ours, old theirs)
  }

  // Each copy uses up just one, even if it's read two ways.
  claim every spelling: Text {
    spelled(ours, spelling) - spelled(theirs, spelling)
      == spelled(old ours, spelling) - spelled(old theirs, spelling)
  }

  claim every figure in ours {
    figure.reading is :number(_) or every other in theirs { not are_copies(figure, other) }
  }

  var unmatched = List<Figure>()
  for at, figure in ours {
    // Both sides have lost each spelling equally often.
    invariant every spelling: Text {
      spelled(unmatched, spelling) - spelled(theirs, spelling)
        == spelled(ours[..at], spelling) - spelled(old theirs, spelling)
    }

    is_matched = figure.reading is :compound(_, _)
      and remove_first(
        edit theirs,
        other => other.spelling == figure.spelling and other.scale == figure.scale,
      )
    if not is_matched { unmatched.push(figure) }
  }

  ours = unmatched
}

// The date 31.12.2026 is three separate numbers when it's written 2026-12-31.
fn cancel_parts(edit ours: List<Figure>, edit theirs: List<Figure>) {
  claim if are_numbers(old ours) { ours == old ours and theirs == old theirs }
  claim is_within(ours, old ours) and is_within(theirs, old theirs)
  claim every value: Value {
    surplus(value, ours, theirs) == surplus(value, old ours, old theirs)
  }

  claim every value: Value { numbers(ours, value) == numbers(old ours, value) }
  claim every figure in ours { not has_parts(theirs, figure) }

  var unmatched = List<Figure>()
  for at, figure in ours {
    invariant if are_numbers(ours) { unmatched == ours[..at] and theirs == old theirs }
    invariant every value: Value {
      surplus(value, unmatched, theirs) == surplus(value, ours[..at], old theirs)
    }

    invariant every value: Value { numbers(unmatched, value) == numbers(ours[..at], value) }

    if not remove_parts(edit theirs, figure) { unmatched.push(figure) }
  }

  ours = unmatched
}

// Removes one number for each part of a compound. Returns false, and removes none, if any is
// missing.
fn remove_parts(edit found: List<Figure>, figure: Figure) -> Bool {
  claim result == has_parts(old found, figure)
  claim result or found == old found
  claim is_within(found, old found)
  claim every value: Value { numbers(found, value) <= numbers(old found, value) }
  claim if result {
    every value: Value {
      surplus(value, old found, found) == uses(figure.reading, value)
    }
  }

  :compound(parts, _) = figure.reading else return false
  has_all = parts.all(
    part => found.count(other => other.reading is :number(own) and own == part)
      >= parts.count(each => each == part)
  )
  if not has_all { return false }

  for at, part in parts {
    invariant every value: Value {
      numbers(old found, value) - numbers(found, value) == parts[..at].count(each => each == value)
    }

    prove numbers(found, part) > 0
    _ = remove_first(edit found, other => other.reading is :number(own) and own == part)
  }

  true
}

// Returns false if there's no such figure.
fn remove_first(edit found: List<Figure>, is_wanted: fn(Figure) -> Bool) -> Bool {
  at = found.find_where(is_wanted) else return false
  _ = found.remove(at)
  true
}
