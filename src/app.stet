// Where the reviser is in a review.
import ./aligner { Aligned }
import ./findings { Problem, is_added, is_omitted, is_weak }
import ./review { Review }

// What a jump looks for.
pub table Target | description: Str {
  anything       | "findings"
  figures        | "figures that differ"
  no_partner     | "passages with no partner"
  weak_match     | "weak matches"
}

pub type Direction = forward | backward

// The review is frozen because the event loop copies the App at each key.
pub type App {
  pub readonly review: Frozen<Review>,
  pub readonly current: Size = 0,
  // How many rows the reviser has scrolled into a passage that's taller than the screen.
  pub scrolled_rows: Size = 0,
  pub shows_help: Bool = false,
  // The last jump, if it found nothing and the reviser hasn't moved since.
  pub readonly failed_jump: (Target, Direction)? = none,
}
  // There's always a current passage.
  claim @current < @review.passages.size

pub fn App.new(take review: Review) -> App {
  require not review.passages.is_empty()

  App { review: Frozen.of(review) }
}

// Stops at the first or the last passage.
pub fn App.go_to(edit self, passage: Int) {
  @current = passage.clamp(0, @review.passages.size - 1)
  @scrolled_rows = 0
  @failed_jump = none
}

// A jump doesn't wrap around, so that the reviser can tell when she has seen everything.
pub fn App.jump(edit self, target: Target, direction: Direction) {
  spec from = old @current
  claim identical(@review, old @review)

  // It either lands on a stop in that direction, or stays where it was and says so.
  claim if @failed_jump is none {
    needs_a_look(@review, @current, target) and is_beyond(from, @current, direction)
  } else {
    @current == from
  }

  // It never passes a stop, and never gives up while there's one left.
  claim every passage in 0..@review.passages.size {
    if is_beyond(from, passage, direction) and needs_a_look(@review, passage, target) {
      @failed_jump is none and not is_beyond(passage, @current, direction)
    }
  }

  match @next_stop(target, direction) {
    some(passage) => @go_to(passage)
    none => @failed_jump = (target, direction)
  }
}

spec fn is_beyond(from: Int, passage: Int, direction: Direction) -> Bool {
  if direction is :forward { passage > from } else { passage < from }
}

// What a stop is, said from the groups themselves and not from `is_stop` or `continues_run`.
spec fn needs_a_look(review: Review, passage: Int, target: Target) -> Bool {
  match target {
    :figures => has_wrong_figure(review, passage)
    :no_partner => has_group(review, passage, starts_a_run)
    :weak_match => has_group(review, passage, is_weak)
    :anything => has_wrong_figure(review, passage)
      or has_group(review, passage, starts_a_run)
      or has_group(review, passage, is_weak)
  }
}

spec fn has_wrong_figure(review: Review, passage: Int) -> Bool {
  any translation in review.translations {
    any finding in translation.findings[passage] { finding.problem is :figures(_) }
  }
}

spec fn has_group(review: Review, passage: Int, is_sought: fn(Aligned, Int) -> Bool) -> Bool {
  any at in 0..review.translations.size {
    groups = review.passages[passage].shares[at].groups
    any group in groups.start..groups.end { is_sought(review.translations[at].aligned, group) }
  }
}

spec fn starts_a_run(aligned: Aligned, at: Int) -> Bool {
  groups = aligned.alignment.groups
  (is_omitted(groups, at) and not is_omitted(groups, at - 1))
    or (is_added(groups, at) and not is_added(groups, at - 1))
}

fn App.next_stop(self, target: Target, direction: Direction) -> Size? {
  match direction {
    :forward => for passage in @current + 1..@review.passages.size {
      if is_stop(@review, passage, target) { return passage }
    }
    :backward => for passage in reverse 0..@current {
      if is_stop(@review, passage, target) { return passage }
    }
  }

  none
}

// A run of sentences with no partner is one stop, or a missing chapter would take hundreds of keys.
fn is_stop(review: Review, passage: Size, target: Target) -> Bool {
  require passage < review.passages.size
  claim result == needs_a_look(review, passage, target)

  review.translations.any(translation => translation.findings[passage].any(finding => {
    not finding.continues_run and is_wanted(target, finding.problem)
  }))
}

table is_wanted(target: Target, problem: Problem) -> Bool {
  :anything   | _                  => true
  :figures    | :figures(_)        => true
  :no_partner | :omitted or :added => true
  :weak_match | :weak(_)           => true
  _           | _                  => false
}
