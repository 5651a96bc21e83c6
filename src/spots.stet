// What the reviser judges: one group of one translation, or a whole run of omitted or of added
// sentences.
import ./alignment { Group, Span }
import ./findings { Finding }
import ./review { Review }
import ./verdicts { Verdict }

// A run may take several passages. `passages` begins with its first, and `findings` are those of
// its first group.
pub data Spot {
  translation: Size,
  passages: Span,
  original: Span,
  sentences: Span,
  findings: List<Finding>,
  verdict: Frozen<Verdict>? = none,
}

pub fn Spot.is_open(self) -> Bool { not @findings.is_empty() and @verdict is none }
pub fn Spot.is_error(self) -> Bool { @verdict is some(given) and given.judgment is :error(_) }
pub fn Spot.is_fine(self) -> Bool { @verdict is some(given) and given.judgment is :fine(_) }

pub fn Spot.findings_in(self, review: Review, passage: Size) -> List<Finding> {
  review.translations[@translation].findings[passage].filter(finding => @holds(finding.group))
}

fn Spot.holds(self, group: Group) -> Bool {
  @original.start <= group.original.start
    and group.original.end <= @original.end
    and @sentences.start <= group.translation.start
    and group.translation.end <= @sentences.end
}

// Returns the spots by translation, and then in text order.
pub fn find(review: Review) -> List<Spot> {
  var found = List<Spot>()
  for translation in 0..review.translations.size {
    for passage in 0..review.passages.size { add_passage(edit found, review, translation, passage) }
  }

  found
}

fn add_passage(edit found: List<Spot>, review: Review, translation: Size, passage: Size) {
  checked = review.translations[translation]
  share = review.passages[passage].shares[translation].groups
  for group in checked.aligned.alignment.groups[share.start..share.end] {
    own = checked.findings[passage].filter(each => each.group == group and not each.continues_run)
    if group.is_lone() and own.is_empty() {
      edit run = found[found.size - 1]
      run.passages.end = passage + 1
      run.original.end = group.original.end
      run.sentences.end = group.translation.end
    } else {
      found.push(Spot {
        translation,
        passages: Span { start: passage, end: passage + 1 },
        original: group.original,
        sentences: group.translation,
        findings: own,
      })
    }
  }
}
