// What the reviser judges: one group of one translation, a whole run of omitted or of added
// sentences, or an error that has lost its place in the texts.
import ./alignment { Group }
import ./findings { Finding }
import ./review { Review }
import ./spans { Span }
import ./verdicts { Subject, Verdict }

// A run may take several passages. `passages` begins with its first, and `findings` are those of
// its first group.
pub data Spot {
  translation: Size,
  passages: Span,
  content: Content,
  findings: List<Finding>,
  verdict: Frozen<Verdict>? = none,
  rechecks: List<Recheck> = [],
}

// A stray has no sentences in today's texts, but only the subject that its error was saved with.
pub type Content = sentences(Group) | stray(Frozen<Subject>)

// An error that no longer applies, and the passage that shows it.
pub data Recheck { verdict: Verdict, passage: Size }

// A stray stands in the first passage. Its error is a recheck until she upholds it there.
pub fn Spot.stray(translation: Size, take error: Verdict) -> Spot {
  blank = Spot {
    translation,
    passages: Span { start: 0, end: 1 },
    content: :stray(Frozen.of(error.subject)),
    findings: [],
  }

  if error.stands_alone {
    Spot { ..blank, verdict: Frozen.of(error) }
  } else {
    Spot { ..blank, rechecks: [Recheck { verdict: error, passage: 0 }] }
  }
}

pub fn Spot.sentences(self) -> Group? {
  if @content is :sentences(group) { group } else { none }
}

pub fn Spot.is_open(self) -> Bool {
  not @rechecks.is_empty() or (not @findings.is_empty() and @verdict is none)
}

// Two verdicts can meet here if they were given on different versions of the texts. An error then
// outranks "fine", and a second error is a recheck.
pub fn Spot.add_verdict(edit self, take verdict: Verdict) {
  if verdict.judgment is :error(_) and @is_error() {
    @add_recheck(verdict, @passages.start)
  } else if verdict.judgment is :error(_) or (@verdict is none and @rechecks.is_empty()) {
    @verdict = Frozen.of(verdict)
  }
}

// A recheck is a finding that she didn't see when she called the spot fine.
pub fn Spot.add_recheck(edit self, take verdict: Verdict, passage: Size) {
  if @is_fine() { @verdict = none }
  @rechecks.push(Recheck { verdict, passage })
}

pub spec fn Spot.shows(self, verdict: Verdict) -> Bool {
  (@verdict is some(own) and own.value == verdict)
    or any recheck in @rechecks { recheck.verdict == verdict }
}

// Its verdict, and those of its rechecks.
pub fn Spot.shown(self) -> List<Verdict> {
  earlier = @rechecks.map(recheck => recheck.verdict)
  if @verdict is some(own) { [own.value] + earlier } else { earlier }
}

// What `e` offers.
pub fn Spot.remarks(self) -> Text {
  @shown().filter_map(verdict => verdict.remark()).filter(remark => remark != "").join("; ")
}

pub fn Spot.is_error(self) -> Bool { @verdict is some(given) and given.judgment is :error(_) }
pub fn Spot.is_fine(self) -> Bool { @verdict is some(given) and given.judgment is :fine(_) }

pub fn Spot.findings_in(self, review: Review, passage: Size) -> List<Finding> {
  review.translations[@translation].findings[passage].filter(finding => @holds(finding.group))
}

fn Spot.holds(self, group: Group) -> Bool {
  @content is :sentences(own)
    and own.original.covers(group.original)
    and own.translation.covers(group.translation)
}

// Whether each finding is that of a spot that starts in its passage, unless it carries on a run.
pub spec fn hold_all(found: [Spot], review: Review, translation: Int, passage: Int) -> Bool {
  every finding in findings_at(review, translation, passage) {
    finding.continues_run or any spot in found {
      spot.translation == translation
        and spot.passages.start == passage
        and spot.findings.has(finding)
    }
  }
}

// Whether the spots have no other findings.
pub spec fn add_none(found: [Spot], review: Review) -> Bool {
  every spot in found {
    every finding in spot.findings {
      not finding.continues_run
        and findings_at(review, spot.translation, spot.passages.start).has(finding)
    }
  }
}

pub spec fn Spot.starts_like(self, other: Spot) -> Bool {
  @translation == other.translation
    and @passages.start == other.passages.start
    and @findings == other.findings
}

// Whether the spots owe nothing to a verdict, as a stray does.
spec fn are_unjudged(found: [Spot]) -> Bool {
  every spot in found {
    spot.verdict is none and spot.rechecks.size == 0 and spot.content is :sentences(_)
  }
}

spec fn findings_at(review: Review, translation: Int, passage: Int) -> [Finding] {
  checked = review.translations.get(translation) else return []
  checked.findings.get(passage) else []
}

// Returns the spots by translation, and then in text order.
pub fn find(review: Review) -> List<Spot> {
  claim every translation in 0..review.translations.size {
    every passage in 0..review.passages.size { hold_all(result, review, translation, passage) }
  }

  claim add_none(result, review)
  claim are_unjudged(result)

  var found = List<Spot>()
  for translation in 0..review.translations.size {
    for passage in 0..review.passages.size { add_passage(edit found, review, translation, passage) }
  }

  found
}

fn add_passage(edit found: List<Spot>, review: Review, translation: Size, passage: Size) {
  claim hold_all(found, review, translation, passage)
  claim found.size >= (old found).size
    and every at, spot in old found { found[at].starts_like(spot) }
  claim if add_none(old found, review) { add_none(found, review) }
  claim if are_unjudged(old found) { are_unjudged(found) }

  checked = review.translations[translation]
  share = review.passages[passage].shares[translation].groups
  groups = checked.aligned.alignment.groups
  for at in share.start..share.end {
    invariant every finding in checked.findings[passage] {
      finding.continues_run
        or (every done in share.start..at { groups[done] != finding.group })
        or any spot in found {
          spot.translation == translation
            and spot.passages.start == passage
            and spot.findings.has(finding)
        }
    }

    group = groups[at]
    own = checked.findings[passage].filter(each => each.group == group and not each.continues_run)
    if group.is_lone() and own.is_empty() {
      found[found.size - 1].extend_run(group, passage)
    } else {
      found.push(Spot {
        translation,
        passages: Span { start: passage, end: passage + 1 },
        content: :sentences(group),
        findings: own,
      })
    }
  }
}

fn Spot.extend_run(edit self, group: Group, passage: Size) {
  :sentences(run) = edit @content else panic("a stray is no run")
  run.original.end = group.original.end
  run.translation.end = group.translation.end
  @passages.end = passage + 1
}
