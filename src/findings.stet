// What a reviser should look at in one translation.
import ./aligner { Aligned, Doubt }
import ./alignment { Group, Span }
import ./compare { Difference }
import ./document { Document }
import ./figures { Figure }

pub type Problem = omitted | added | figures(Difference) | weak(Doubt)

// `continues_run` is true if the group before was omitted too, or added too.
pub data Finding { group: Group, problem: Problem, continues_run: Bool = false }

pub spec fn is_omitted(groups: [Group], at: Int) -> Bool {
  groups.get(at) is some(group) and group.translation.start == group.translation.end
}

pub spec fn is_added(groups: [Group], at: Int) -> Bool {
  groups.get(at) is some(group) and group.original.start == group.original.end
}

pub spec fn is_matched(groups: [Group], at: Int) -> Bool {
  0 <= at < groups.size and not is_omitted(groups, at) and not is_added(groups, at)
}

pub spec fn is_weak(aligned: Aligned, at: Int) -> Bool {
  is_matched(aligned.alignment.groups, at) and aligned.doubts.get(at) is some(some(_))
}

// Whether a finding is about the group at `at`, and is of a kind that the group calls for.
pub spec fn Finding.fits(self, aligned: Aligned, at: Int) -> Bool {
  groups = aligned.alignment.groups
  groups.get(at) == @group and match @problem {
    :omitted => is_omitted(groups, at) and @continues_run == is_omitted(groups, at - 1)
    :added => is_added(groups, at) and @continues_run == is_added(groups, at - 1)
    :figures(_) => is_matched(groups, at) and not @continues_run
    :weak(doubt) => is_weak(aligned, at) and aligned.doubts[at] == doubt and not @continues_run
  }
}

// Whether there's a finding for the group at `at` if it has no partner or is a weak match.
pub spec fn report_alignment(found: [Finding], aligned: Aligned, at: Int) -> Bool {
  groups = aligned.alignment.groups
  (is_matched(groups, at) or any finding in found {
    finding.fits(aligned, at) and finding.problem is :omitted | :added
  })
    and (not is_weak(aligned, at)
      or any finding in found { finding.fits(aligned, at) and finding.problem is :weak(_) })
}

// Whether there's a finding that gives a group's difference, unless that's empty.
pub spec fn report_figures(found: [Finding], group: Group, difference: Difference) -> Bool {
  (difference.original.size == 0 and difference.translation.size == 0) or any finding in found {
    finding.group == group and finding.problem is :figures(given) and given == difference
  }
}

// Whether the findings are all about these groups, and leave out no omission, addition or weak
// match.
pub spec fn are_of(found: [Finding], aligned: Aligned, span: Span) -> Bool {
  (every finding in found {
    any at in span.start..span.end { finding.fits(aligned, at) }
  }) and every at in span.start..span.end { report_alignment(found, aligned, at) }
}

// Returns the findings of the groups in `span`, in order.
pub fn of_groups(
  original: Document,
  translation: Document,
  aligned: Aligned,
  span: Span,
) -> List<Finding> {
  spec groups = aligned.alignment.groups
  claim are_of(result, aligned, span)

  // Each match whose figures differ is reported, weak or not, and figures that agree never are.
  claim every at in span.start..span.end {
    if is_matched(groups, at) {
      report_figures(result, groups[at], difference_in(original, translation, groups[at]))
    }
  }

  claim every finding in result {
    if finding.problem is :figures(given) {
      not given.is_empty() and given == difference_in(original, translation, finding.group)
    }
  }

  var found = List<Finding>()
  for at in span.start..span.end {
    invariant every done in span.start..at { report_alignment(found, aligned, done) }

    found.append(of_group(original, translation, aligned, at))
  }

  found
}

fn of_group(
  original: Document,
  translation: Document,
  aligned: Aligned,
  at: Size,
) -> List<Finding> {
  spec groups = aligned.alignment.groups
  claim at < groups.size
  claim every finding in result { finding.fits(aligned, at) }
  claim report_alignment(result, aligned, at)
  claim if is_matched(groups, at) {
    report_figures(result, groups[at], difference_in(original, translation, groups[at]))
  }

  // Figures that agree raise no alarm.
  claim every finding in result {
    if finding.problem is :figures(given) {
      not given.is_empty() and given == difference_in(original, translation, finding.group)
    }
  }

  group = aligned.alignment.groups[at]
  if lone_problem(group) is some(problem) {
    continues_run = at > 0 and lone_problem(aligned.alignment.groups[at - 1]) == problem
    return [Finding { group, problem, continues_run }]
  }

  var found = List<Finding>()
  difference = difference_in(original, translation, group)
  if not difference.is_empty() { found.push(Finding { group, problem: :figures(difference) }) }
  if aligned.doubts[at] is some(doubt) { found.push(Finding { group, problem: :weak(doubt) }) }
  found
}

// Compares the figures of all of a group's sentences.
pub fn difference_in(original: Document, translation: Document, group: Group) -> Difference {
  claim if original.language.knows_scales() and translation.language.knows_scales() {
    result == compare.difference(
      original.sentences[group.original.start..group.original.end].flat_map(each => each.figures),
      translation.sentences[group.translation.start..group.translation.end].flat_map(
        each => each.figures
      ),
    )
  }

  // If only one side's "million" were understood, every such figure would be a false alarm.
  uses_scales = original.language.knows_scales() and translation.language.knows_scales()
  compare.difference(
    figures_of(original, group.original, uses_scales),
    figures_of(translation, group.translation, uses_scales),
  )
}

fn lone_problem(group: Group) -> Problem? {
  if group.translation.is_empty() {
    :omitted
  } else if group.original.is_empty() {
    :added
  } else {
    none
  }
}

fn figures_of(document: Document, span: Span, uses_scales: Bool) -> List<Figure> {
  found = document.sentences[span.start..span.end].flat_map(sentence => sentence.figures)
  if uses_scales { found } else { found.map(figure => figure.without_scale()) }
}
