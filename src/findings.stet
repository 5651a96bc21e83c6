// What a reviser should look at in one translation.
import ./aligner { Aligned, Doubt }
import ./alignment { Group }
import ./columns { Mismatch }
import ./spans { Span }

pub type Problem = omitted | added | figures(List<Mismatch>) | weak(Doubt)

// `continues_run` is true if the group before was omitted too, or added too.
pub data Finding { group: Group, problem: Problem, continues_run: Bool = false }

pub spec fn is_omitted(groups: [Group], at: Int) -> Bool {
  groups.get(at) is some(group) and group.translation.start == group.translation.end
}

pub spec fn is_added(groups: [Group], at: Int) -> Bool {
  groups.get(at) is some(group) and group.original.start == group.original.end
}

pub spec fn is_matched(groups: [Group], at: Int) -> Bool {
  0 <= at < groups.size and not is_omitted(groups, at) and not is_added(groups, at)
}

pub spec fn is_weak(aligned: Aligned, at: Int) -> Bool {
  is_matched(aligned.alignment.groups, at) and aligned.doubts.get(at) is some(some(_))
}

// Whether a finding is about the group at `at`, and is of a kind that the group calls for.
pub spec fn Finding.fits(self, aligned: Aligned, at: Int) -> Bool {
  groups = aligned.alignment.groups
  groups.get(at) == @group and match @problem {
    :omitted => is_omitted(groups, at) and @continues_run == is_omitted(groups, at - 1)
    :added => is_added(groups, at) and @continues_run == is_added(groups, at - 1)
    :figures(_) => is_matched(groups, at) and not @continues_run
    :weak(doubt) => is_weak(aligned, at) and aligned.doubts[at] == doubt and not @continues_run
  }
}

// Whether there's a finding for the group at `at` if it has no partner or is a weak match.
pub spec fn report_alignment(found: [Finding], aligned: Aligned, at: Int) -> Bool {
  groups = aligned.alignment.groups
  (is_matched(groups, at) or any finding in found {
    finding.fits(aligned, at) and finding.problem is :omitted | :added
  })
    and (not is_weak(aligned, at)
      or any finding in found { finding.fits(aligned, at) and finding.problem is :weak(_) })
}

// Whether there's a finding that gives a group's mismatches, unless there are none.
pub spec fn report_figures(found: [Finding], group: Group, expected: [Mismatch]) -> Bool {
  expected.size == 0 or any finding in found {
    finding.group == group and finding.problem is :figures(given) and given == expected
  }
}

// Whether the findings are all about these groups, and leave out no omission, addition or weak
// match.
pub spec fn are_of(found: [Finding], aligned: Aligned, span: Span) -> Bool {
  (every finding in found {
    any at in span.start..span.end { finding.fits(aligned, at) }
  }) and every at in span.start..span.end { report_alignment(found, aligned, at) }
}

// Returns the findings of the groups in `span`, in order. `mismatches` has an entry for each group.
pub fn of_groups(aligned: Aligned, mismatches: [List<Mismatch>], span: Span) -> List<Finding> {
  spec groups = aligned.alignment.groups
  require mismatches.size == aligned.alignment.groups.size
  claim are_of(result, aligned, span)

  // Each match whose figures differ is reported, weak or not, and figures that agree never are.
  claim every at in span.start..span.end {
    if is_matched(groups, at) { report_figures(result, groups[at], mismatches[at]) }
  }

  claim every finding in result {
    if finding.problem is :figures(given) {
      not given.is_empty() and any at in span.start..span.end {
        finding.group == groups[at] and given == mismatches[at]
      }
    }
  }

  var found = List<Finding>()
  for at in span.start..span.end {
    invariant every done in span.start..at { report_alignment(found, aligned, done) }

    found.append(of_group(aligned, mismatches, at))
  }

  found
}

fn of_group(aligned: Aligned, mismatches: [List<Mismatch>], at: Size) -> List<Finding> {
  spec groups = aligned.alignment.groups
  require mismatches.size == aligned.alignment.groups.size
  claim at < groups.size
  claim every finding in result { finding.fits(aligned, at) }
  claim report_alignment(result, aligned, at)
  claim if is_matched(groups, at) { report_figures(result, groups[at], mismatches[at]) }

  // Figures that agree raise no alarm.
  claim every finding in result {
    if finding.problem is :figures(given) { not given.is_empty() and given == mismatches[at] }
  }

  group = aligned.alignment.groups[at]
  if lone_problem(group) is some(problem) {
    continues_run = at > 0 and lone_problem(aligned.alignment.groups[at - 1]) == problem
    return [Finding { group, problem, continues_run }]
  }

  var found = List<Finding>()
  if not mismatches[at].is_empty() {
    found.push(Finding { group, problem: :figures(mismatches[at]) })
  }

  if aligned.doubts[at] is some(doubt) { found.push(Finding { group, problem: :weak(doubt) }) }
  found
}

fn lone_problem(group: Group) -> Problem? {
  if group.translation.is_empty() {
    :omitted
  } else if group.original.is_empty() {
    :added
  } else {
    none
  }
}
