// Where the reviser is in a review. This module knows nothing about the screen.
import ./review { Review }

// The review is frozen because the event loop copies the App at each key.
pub type App { pub readonly review: Frozen<Review>, pub readonly current: Size = 0 }
  // There's always a current passage.
  claim @current < @review.passages.size

pub fn App.new(take review: Review) -> App {
  require not review.passages.is_empty()

  App { review: Frozen.of(review) }
}

// Stops at the first or the last passage.
pub fn App.go_to(edit self, passage: Int) { @current = passage.clamp(0, @review.passages.size - 1) }
