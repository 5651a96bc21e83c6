// Puts each verdict on its spot. An error that has lost its spot becomes a recheck or a stray.
import ./index { Index, fingerprints, language_of }
import ./review { Review }
import ./spots { Spot }
import ./verdicts { Verdict }

// Where a verdict goes. `at` is a position among the review's spots.
type Placement =
  | own_spot(at: Size)
  | recheck(at: Size, passage: Size)
  | stray(translation: Size)
  // It's a "fine" that has lapsed, or is for a language that isn't open.
  | nowhere

// Returns the review's spots with their verdicts and rechecks, and then the strays.
pub fn judged_spots(review: Review, index: Index, verdicts: [Verdict]) -> List<Spot> {
  // Verdicts leave the findings as they were.
  claim every translation in 0..review.translations.size {
    every passage in 0..review.passages.size {
      spots.hold_all(result, review, translation, passage)
    }
  }

  claim spots.add_none(result, review)

  // A recheck keeps "fine" off its spot, whichever comes first.
  claim every spot in result { not spot.is_fine() or spot.rechecks.is_empty() }

  claim are_rightly_fine(result, review, index, verdicts)
  claim show_every_error(result, review, verdicts)

  plain = spots.find(review)
  var found = copy plain
  for done, verdict in verdicts {
    // Strays only come after the other spots, and have no findings.
    invariant found.size >= plain.size and spots.add_none(found, review)
    invariant every at, spot in plain { found[at].starts_like(spot) }
    invariant every spot in found { not spot.is_fine() or spot.rechecks.is_empty() }
    invariant are_rightly_fine(found, review, index, verdicts)
    invariant show_every_error(found, review, verdicts[..done])

    match placement(verdict, review, index, plain) {
      :own_spot(at) => found[at].add_verdict(verdict)
      :recheck(at, passage) => found[at].add_recheck(verdict, passage)
      :stray(translation) => found.push(Spot.stray(translation, verdict))
      :nowhere => {}
    }
  }

  found
}

// A spot is only fine if she called that very spot fine, and saw each finding that it has now.
pub spec fn are_rightly_fine(
  found: [Spot],
  review: Review,
  index: Index,
  verdicts: [Verdict],
) -> Bool {
  every at, spot in found {
    if spot.verdict is some(verdict) and verdict.judgment is :fine(seen) {
      verdicts.has(verdict.value)
        and index.find_spot(review, spots.find(review), verdict.subject) == at
        and every finding in fingerprints(spot.findings) { seen.has(finding) }
    }
  }
}

// Each error in one of the review's languages shows, if only as a recheck.
pub spec fn show_every_error(found: [Spot], review: Review, verdicts: [Verdict]) -> Bool {
  every verdict in verdicts {
    if verdict.judgment is :error(_) and translation_for(verdict, review) is not none {
      any spot in found { spot.shows(verdict) }
    }
  }
}

// `plain` has the review's spots, with no verdicts.
fn placement(verdict: Verdict, review: Review, index: Index, plain: [Spot]) -> Placement {
  if index.find_spot(review, plain, verdict.subject) is some(at) {
    return if covers(verdict, plain[at]) { :own_spot(at) } else { :nowhere }
  }

  if verdict.judgment is :fine(_) { return :nowhere }

  translation = translation_for(verdict, review) else return :nowhere
  if verdict.subject.start is some(start) and index.find_sentence(start) is some(sentence) {
    :recheck(spot_with(sentence, translation, plain), review.passage_of(sentence))
  } else {
    :stray(translation)
  }
}

fn covers(verdict: Verdict, spot: Spot) -> Bool {
  :fine(seen) = verdict.judgment else return true
  fingerprints(spot.findings).all(finding => seen.has(finding))
}

fn translation_for(verdict: Verdict, review: Review) -> Size? {
  review.translations.find_where(each => language_of(each.document) == verdict.subject.language)
}

// The translation's spot that has this sentence of the original.
fn spot_with(sentence: Size, translation: Size, plain: [Spot]) -> Size {
  plain.partition_point(spot => {
    group = spot.sentences() else panic("a plain spot is a stray")
    (spot.translation, group.original.end) <= (translation, sentence)
  })
}
