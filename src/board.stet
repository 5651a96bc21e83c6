// A review's spots, each with the verdict that applies to it.
import ./index { Index, fingerprints, language_of }
import ./review { Review }
import ./spots { Recheck, Spot }
import ./verdicts { Change, Judgment, Subject, Verdict }

// `verdicts` has all that are known, even those for other texts. Strays come last in `spots`.
// `by_passage` has the positions in `spots` of each passage's own, in the order that Tab takes.
pub type Board {
  pub readonly review: Frozen<Review>,
  pub readonly index: Frozen<Index>,
  pub readonly verdicts: List<Verdict>,
  pub readonly spots: List<Spot>,
  pub readonly by_passage: List<List<Size>>,
}

pub fn Board.new(take review: Review, take verdicts: List<Verdict> = []) -> Board {
  index = Index(review, spots.find(review))
  laid_out(Frozen.of(review), Frozen.of(index), verdicts)
}

pub fn Board.with_verdicts(self, take verdicts: List<Verdict>) -> Board {
  laid_out(@review, @index, verdicts)
}

fn laid_out(
  take review: Frozen<Review>,
  take index: Frozen<Index>,
  take verdicts: List<Verdict>,
) -> Board {
  var found = spots.find(review), outdated = List<Verdict>()
  by_passage = sorted_into_passages(found, review)
  for verdict in verdicts {
    if index.find_spot(review, found, verdict.subject) is some(at)
        and found[at].verdict is none
        and covers(verdict, found[at]) {
      found[at].verdict = Frozen.of(verdict)
    } else if verdict.judgment is :error(_) {
      outdated.push(verdict)
    }
  }

  var board = Board { review, index, verdicts, spots: found, by_passage }
  for verdict in take outdated { board.add_recheck(verdict) }
  board.by_passage[0].sort_by(at => board.spots[at].translation)
  board
}

fn Board.add_recheck(edit self, take verdict: Verdict) {
  translation = @review.translations.find_where(
    each => language_of(each.document) == verdict.subject.language
  ) else return

  if verdict.subject.start is some(start) and @index.find_sentence(start) is some(sentence) {
    passage = @review.passage_of(sentence)
    at = @spots_in(passage, translation).first_where(each => @spots[each].original.has(sentence))
      else panic("a sentence is in no spot")

    // A recheck is a finding that she didn't see when she called the spot fine.
    if @spots[at].is_fine() { @spots[at].verdict = none }
    @spots[at].rechecks.push(Recheck { verdict, passage })
  } else {
    @by_passage[0].push(@spots.size)
    @spots.push(Spot.stray(translation, verdict))
  }
}

fn covers(verdict: Verdict, spot: Spot) -> Bool {
  :fine(seen) = verdict.judgment else return true
  fingerprints(spot.findings).all(finding => seen.has(finding))
}

fn sorted_into_passages(found: [Spot], review: Review) -> List<List<Size>> {
  var by_passage = List.filled(review.passages.size, List<Size>())
  for at, spot in found {
    for passage in spot.passages.start..spot.passages.end {
      // A run goes around what another translation added in the middle of it.
      if not review.passages[passage].shares[spot.translation].groups.is_empty() {
        by_passage[passage].push(at)
      }
    }
  }

  by_passage
}

pub fn Board.open_count(self) -> Int { @spots.count(spot => spot.is_open()) }

pub fn Board.total(self, translation: Size) -> Text {
  open = @spots.count(spot => spot.translation == translation and spot.is_open())
  errors = @spots.count(spot => spot.translation == translation and spot.is_error())
  "{open} open, {errors.with_noun("error", "errors")}"
}

// The positions of one translation's spots in a passage.
pub fn Board.spots_in(self, passage: Size, translation: Size) -> List<Size> {
  @by_passage[passage].filter(at => @spots[at].translation == translation)
}

pub fn Board.find_stray(self, subject: Subject) -> Size? {
  @by_passage[0].first_where(at => @spots[at].is_stray() and @subject(at) == subject)
}

pub fn Board.subject(self, at: Size) -> Subject {
  spot = @spots[at]
  if spot.is_stray() { spot.shown()[0].subject } else { @index.subject(@review, spot, at) }
}

// A stray has no text that could be fine, so it just goes.
pub fn Board.called_fine(self, at: Size) -> Change {
  spot = @spots[at]
  if spot.is_stray() { @cleared(at) } else { @judged(at, :fine(fingerprints(spot.findings))) }
}

pub fn Board.called_error(self, at: Size, remark: Str) -> Change { @judged(at, :error(remark)) }

fn Board.judged(self, at: Size, take judgment: Judgment) -> Change {
  spot = @spots[at]
  given = Verdict { subject: @subject(at), judgment, stands_alone: spot.is_stray() }
  Change { seen: spot.shown(), given }
}

// Rechecks go first, so that dismissing one doesn't take a verdict with it.
pub fn Board.cleared(self, at: Size) -> Change {
  spot = @spots[at]
  seen = if spot.rechecks.is_empty() {
    spot.shown()
  } else {
    spot.rechecks.map(each => each.verdict)
  }

  Change { seen, given: none }
}
