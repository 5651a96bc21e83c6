// A review's spots, and where they stand.
import ./review { Review }
import ./spots { Spot }

// `by_passage` has the positions in `spots` of each passage's own, in the order that Tab takes.
pub type Board {
  pub readonly review: Frozen<Review>,
  pub readonly spots: List<Spot>,
  pub readonly by_passage: List<List<Size>>,
}

pub fn Board.new(take review: Review) -> Board {
  found = spots.find(review)
  by_passage = sorted_into_passages(found, review)
  Board { review: Frozen.of(review), spots: found, by_passage }
}

fn sorted_into_passages(found: [Spot], review: Review) -> List<List<Size>> {
  var by_passage = List.filled(review.passages.size, List<Size>())
  for at, spot in found {
    for passage in spot.passages.start..spot.passages.end {
      // A run goes around what another translation added in the middle of it.
      if not review.passages[passage].shares[spot.translation].groups.is_empty() {
        by_passage[passage].push(at)
      }
    }
  }

  by_passage
}

pub fn Board.open_count(self) -> Int { @spots.count(spot => spot.is_open()) }
