// A review's spots, each with the verdict that applies to it.
import ./index { Index, fingerprints }
import ./review { Review }
import ./spots { Spot }
import ./verdicts { Change, Judgment, Subject, Verdict }

// `verdicts` has all that are known, even those for other texts. `by_passage` has the positions in
// `spots` of each passage's own, in the order that Tab takes.
pub type Board {
  pub readonly review: Frozen<Review>,
  pub readonly index: Frozen<Index>,
  pub readonly verdicts: List<Verdict>,
  pub readonly spots: List<Spot>,
  pub readonly by_passage: List<List<Size>>,
}

pub fn Board.new(take review: Review, take verdicts: List<Verdict> = []) -> Board {
  index = Index(review, spots.find(review))
  laid_out(Frozen.of(review), Frozen.of(index), verdicts)
}

pub fn Board.with_verdicts(self, take verdicts: List<Verdict>) -> Board {
  laid_out(@review, @index, verdicts)
}

fn laid_out(
  take review: Frozen<Review>,
  take index: Frozen<Index>,
  take verdicts: List<Verdict>,
) -> Board {
  var found = spots.find(review)
  for verdict in verdicts {
    if index.find_spot(review, found, verdict.subject) is some(at) and covers(verdict, found[at]) {
      found[at].verdict = Frozen.of(verdict)
    }
  }

  by_passage = sorted_into_passages(found, review)
  Board { review, index, verdicts, spots: found, by_passage }
}

fn covers(verdict: Verdict, spot: Spot) -> Bool {
  :fine(seen) = verdict.judgment else return true
  fingerprints(spot.findings).all(finding => seen.has(finding))
}

fn sorted_into_passages(found: [Spot], review: Review) -> List<List<Size>> {
  var by_passage = List.filled(review.passages.size, List<Size>())
  for at, spot in found {
    for passage in spot.passages.start..spot.passages.end {
      // A run goes around what another translation added in the middle of it.
      if not review.passages[passage].shares[spot.translation].groups.is_empty() {
        by_passage[passage].push(at)
      }
    }
  }

  by_passage
}

pub fn Board.open_count(self) -> Int { @spots.count(spot => spot.is_open()) }

pub fn Board.total(self, translation: Size) -> Text {
  open = @spots.count(spot => spot.translation == translation and spot.is_open())
  errors = @spots.count(spot => spot.translation == translation and spot.is_error())
  "{open} open, {errors.with_noun("error", "errors")}"
}

// The positions of one translation's spots in a passage.
pub fn Board.spots_in(self, passage: Size, translation: Size) -> List<Size> {
  @by_passage[passage].filter(at => @spots[at].translation == translation)
}

fn Board.subject(self, at: Size) -> Subject { @index.subject(@review, @spots[at], at) }

pub fn Board.called_fine(self, at: Size) -> Change {
  @judged(at, :fine(fingerprints(@spots[at].findings)))
}

pub fn Board.called_error(self, at: Size, remark: Str) -> Change { @judged(at, :error(remark)) }

fn Board.judged(self, at: Size, take judgment: Judgment) -> Change {
  Change { ..@cleared(at), given: Verdict { subject: @subject(at), judgment } }
}

pub fn Board.cleared(self, at: Size) -> Change {
  Change { seen: if @spots[at].verdict is some(shown) { [shown.value] } else { [] }, given: none }
}
