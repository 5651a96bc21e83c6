// The symbols for findings and verdicts, and which of several shows in the overview.
import ./findings { Problem }
import ./spots { Spot }

// Each has its own symbol, so that colors aren't needed to tell them apart. The gravest is last.
pub table Mark | symbol: Str {
  fine         | "✓"
  error        | "!"
  recheck      | "?"
  weak         | "~"
  figures      | "≠"
  added        | "+"
  omitted      | "−"
}

pub table mark(problem: Problem) -> Mark {
  :figures(_) => :figures
  :omitted    => :omitted
  :added      => :added
  :weak(_)    => :weak
}

pub fn mark_of(spot: Spot) -> Mark? {
  if spot.is_fine() { return :fine }

  var gravest: Mark? = if spot.rechecks.is_empty() { none } else { :recheck }
  if spot.is_error() { return gravest else :error }
  for finding in spot.findings { gravest = graver(gravest, mark(finding.problem)) }
  gravest
}

pub fn graver(one: Mark?, other: Mark?) -> Mark? {
  (some(first), some(second)) = (one, other) else return one else other
  if Int(first) > Int(second) { first } else { second }
}
