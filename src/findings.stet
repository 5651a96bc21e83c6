// What a reviser should look at in one translation.
import ./aligner { Aligned, Doubt }
import ./alignment { Group, Span }
import ./compare { Difference }
import ./document { Sentence }
import ./figures { Figure }

pub type Problem = omitted | added | figures(Difference) | weak(Doubt)

// `continues_run` is true if the group before was omitted too, or added too.
pub data Finding { group: Group, problem: Problem, continues_run: Bool = false }

// Returns the findings of each group.
pub fn by_group(
  original: [Sentence],
  translation: [Sentence],
  aligned: Aligned,
) -> List<List<Finding>> {
  groups = aligned.alignment.groups
  List.filled_by(groups.size, at => {
    group = groups[at]
    var found = List<Finding>()
    if lone_problem(group) is some(problem) {
      continues_run = at > 0 and lone_problem(groups[at - 1]) == problem
      found.push(Finding { group, problem, continues_run })
    } else {
      difference = compare.difference(
        figures_of(original, group.original),
        figures_of(translation, group.translation),
      )
      if not difference.is_empty() { found.push(Finding { group, problem: :figures(difference) }) }
      if aligned.doubts[at] is some(doubt) { found.push(Finding { group, problem: :weak(doubt) }) }
    }

    found
  })
}

fn lone_problem(group: Group) -> Problem? {
  if group.translation.is_empty() {
    :omitted
  } else if group.original.is_empty() {
    :added
  } else {
    none
  }
}

fn figures_of(sentences: [Sentence], span: Span) -> List<Figure> {
  sentences[span.start..span.end].flat_map(sentence => sentence.figures)
}
