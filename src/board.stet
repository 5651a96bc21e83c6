// A review's spots, each with the verdict that applies to it.
import ./index { Index, fingerprints }
import ./marks { Mark, graver, mark_of }
import ./placing
import ./review { Review }
import ./spots { Spot }
import ./verdicts { Change, Judgment, Subject, Verdict }

// `verdicts` has all that are known, even those for other texts. Strays come last in `spots`.
// `by_passage` has the positions in `spots` of each passage's own, in the order that Tab takes.
pub type Board {
  pub readonly review: Frozen<Review>,
  pub readonly index: Frozen<Index>,
  pub readonly verdicts: List<Verdict>,
  pub readonly spots: List<Spot>,
  pub readonly by_passage: List<List<Size>>,
  pub readonly summaries: List<Summary>,
}
  // The spots have all of the review's findings, and no others.
  claim every translation in 0..@review.translations.size {
    every passage in 0..@review.passages.size {
      spots.hold_all(@spots, @review, translation, passage)
    }
  }
  claim spots.add_none(@spots, @review)
  // A recheck is never hidden by "fine".
  claim every spot in @spots { not spot.is_fine() or spot.rechecks.is_empty() }

// One translation's totals and the gravest mark of each passage. They're kept because the overview
// is drawn several times for each key.
pub data Summary { marks: List<Mark?>, open: Size, errors: Size }

pub fn Board.new(take review: Review, take verdicts: List<Verdict> = []) -> Board {
  index = Index(review, spots.find(review))
  laid_out(Frozen.of(review), Frozen.of(index), verdicts)
}

pub fn Board.with_verdicts(self, take verdicts: List<Verdict>) -> Board {
  claim identical(result.review, @review)

  laid_out(@review, @index, verdicts)
}

fn laid_out(
  take review: Frozen<Review>,
  take index: Frozen<Index>,
  take verdicts: List<Verdict>,
) -> Board {
  claim identical(result.review, old review)
  claim placing.are_rightly_fine(result.spots, old review, old index, old verdicts)
  claim placing.show_every_error(result.spots, old review, old verdicts)

  found = placing.judged_spots(review, index, verdicts)
  by_passage = sorted_into_passages(found, review)
  summaries = List.filled_by(review.translations.size, at => summary_of(at, found, by_passage))
  Board { review, index, verdicts, spots: found, by_passage, summaries }
}

fn sorted_into_passages(found: [Spot], review: Review) -> List<List<Size>> {
  var by_passage = List.filled(review.passages.size, List<Size>())
  for at, spot in found {
    by_passage[spot.passages.start].push(at)
    for passage in spot.passages.start + 1..spot.passages.end {
      // A run goes around what another translation added in the middle of it.
      if not review.passages[passage].shares[spot.translation].groups.is_empty() {
        by_passage[passage].push(at)
      }
    }
  }

  // Each stray goes after the other spots of its own translation.
  by_passage[0].sort_by(at => found[at].translation)
  by_passage
}

fn summary_of(translation: Size, found: [Spot], by_passage: [List<Size>]) -> Summary {
  gravest_marks = by_passage.map(here => {
    var gravest: Mark? = none
    for at in here {
      if found[at].translation == translation { gravest = graver(gravest, mark_of(found[at])) }
    }

    gravest
  })

  Summary {
    marks: gravest_marks,
    open: found.count(spot => spot.translation == translation and spot.is_open()),
    errors: found.count(spot => spot.translation == translation and spot.is_error()),
  }
}

pub fn Summary.total(self) -> Text { "{@open} open, {@errors.with_noun("error", "errors")}" }

pub fn Board.open_count(self) -> Int { @summaries.sum(summary => summary.open) }

// The positions of one translation's spots in a passage.
pub fn Board.spots_in(self, passage: Size, translation: Size) -> List<Size> {
  @by_passage[passage].filter(at => @spots[at].translation == translation)
}

// Finds the spot that was at `at` under other verdicts. Only strays come and go with those.
pub fn Board.find_again(self, spot: Spot, at: Size) -> Size? {
  match spot.content {
    :sentences(_) => at
    :stray(_) => @by_passage[0].first_where(each => @spots[each].content == spot.content)
  }
}

pub fn Board.subject(self, at: Size) -> Subject { @index.subject(@review, @spots[at], at) }

pub fn Board.called_fine(self, at: Size) -> Change {
  @judged(at, :fine(fingerprints(@spots[at].findings)))
}

pub fn Board.called_error(self, at: Size, remark: Str) -> Change { @judged(at, :error(remark)) }

fn Board.judged(self, at: Size, take judgment: Judgment) -> Change {
  verdict = Verdict { subject: @subject(at), judgment }
  given: List<Verdict> = match (@spots[at].content, verdict.judgment) {
    (:sentences(_), _) => [verdict]
    (:stray(_), :error(_)) => [Verdict { ..verdict, stands_alone: true }]
    // A stray has no text that could be fine, so it just goes.
    (:stray(_), :fine(_)) => []
  }

  Change { seen: @spots[at].shown(), given }
}

// Rechecks go first, so that dismissing one doesn't take a verdict with it.
pub fn Board.cleared(self, at: Size) -> Change {
  spot = @spots[at]
  seen = if spot.rechecks.is_empty() {
    spot.shown()
  } else {
    spot.rechecks.map(each => each.verdict)
  }

  Change { seen, given: [] }
}
