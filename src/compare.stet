// Compares the figures of a passage with those of its translation, in any order.
import ./figures { Figure, Reading }

// The figures on each side that the other side lacks.
pub data Difference { original: List<Figure> = [], translation: List<Figure> = [] }

pub fn Difference.is_empty(self) -> Bool { @original.is_empty() and @translation.is_empty() }

pub fn difference(original: [Figure], translation: [Figure]) -> Difference {
  // Each value is reported just as many times as one side has it more than the other.
  claim if are_numbers(original) and are_numbers(translation) {
    every reading: Reading {
      times(result.original, reading)
          == max(times(original, reading) - times(translation, reading), 0)
        and times(result.translation, reading)
          == max(times(translation, reading) - times(original, reading), 0)
    }
  }

  var left = copy original, right = copy translation

  // Copies go first, or the 3.2 of "section 3.2" could use up a 3,2 that's meant for another
  // figure.
  cancel_copies(edit left, edit right)
  cancel_copies(edit right, edit left)
  cancel_equals(edit left, edit right)
  cancel_parts(edit left, edit right)
  cancel_parts(edit right, edit left)
  Difference { original: left, translation: right }
}

spec fn are_numbers(found: [Figure]) -> Bool {
  every figure in found { figure.reading is :number(_) }
}

spec fn times(found: [Figure], reading: Reading) -> Int {
  found.count(figure => figure.reading == reading)
}

fn cancel_equals(edit ours: List<Figure>, edit theirs: List<Figure>) {
  claim if are_numbers(old ours) and are_numbers(old theirs) {
    are_numbers(ours) and are_numbers(theirs)
  }

  claim every reading: Reading {
    times(ours, reading) == max(times(old ours, reading) - times(old theirs, reading), 0)
      and times(theirs, reading) == max(times(old theirs, reading) - times(old ours, reading), 0)
  }

  var unmatched = List<Figure>()
  for at, figure in ours {
    invariant every reading: Reading {
      times(unmatched, reading) == max(times(ours[..at], reading) - times(old theirs, reading), 0)
        and times(theirs, reading)
          == max(times(old theirs, reading) - times(ours[..at], reading), 0)
    }

    if not remove_first(edit theirs, other => other.reading == figure.reading) {
      unmatched.push(figure)
    }
  }

  ours = unmatched
}

// A section's number is spelled 3.2 even in a language where that isn't a number.
fn cancel_copies(edit ours: List<Figure>, edit theirs: List<Figure>) {
  claim if are_numbers(old ours) { ours == old ours and theirs == old theirs }

  ours.retain(
    figure => figure.reading is :number(_)
      or not remove_first(
        edit theirs,
        other => (other.spelling, other.scale) == (figure.spelling, figure.scale),
      )
  )
}

// The date 31.12.2026 is three separate numbers when it's written 2026-12-31.
fn cancel_parts(edit ours: List<Figure>, edit theirs: List<Figure>) {
  claim if are_numbers(old ours) { ours == old ours and theirs == old theirs }

  ours.retain(figure => {
    :compound(parts) = figure.reading else return true
    has_all = parts.all(
      part => theirs.count(other => other.reading is :number(value) and value == part)
        >= parts.count(each => each == part)
    )
    if not has_all { return true }

    for part in parts {
      _ = remove_first(edit theirs, other => other.reading == :number(part))
    }

    false
  })
}

// Returns false if there's no such figure.
fn remove_first(edit found: List<Figure>, is_wanted: fn(Figure) -> Bool) -> Bool {
  at = found.find_where(is_wanted) else return false
  _ = found.remove(at)
  true
}
