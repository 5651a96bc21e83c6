// What a reviser should look at in one translation.
import ./aligner { Aligned, Doubt }
import ./alignment { Group, Span }
import ./compare { Difference }
import ./document { Document }
import ./figures { Figure }

pub type Problem = omitted | added | figures(Difference) | weak(Doubt)

// `continues_run` is true if the group before was omitted too, or added too.
pub data Finding { group: Group, problem: Problem, continues_run: Bool = false }

// Returns the findings of each group.
pub fn by_group(
  original: Document,
  translation: Document,
  aligned: Aligned,
) -> List<List<Finding>> {
  groups = aligned.alignment.groups

  // If only one side's "million" were understood, every such figure would be a false alarm.
  uses_scales = original.language.knows_scales() and translation.language.knows_scales()
  List.filled_by(groups.size, at => {
    group = groups[at]
    var found = List<Finding>()
    if lone_problem(group) is some(problem) {
      continues_run = at > 0 and lone_problem(groups[at - 1]) == problem
      found.push(Finding { group, problem, continues_run })
    } else {
      difference = compare.difference(
        figures_of(original, group.original, uses_scales),
        figures_of(translation, group.translation, uses_scales),
      )
      if not difference.is_empty() { found.push(Finding { group, problem: :figures(difference) }) }
      if aligned.doubts[at] is some(doubt) { found.push(Finding { group, problem: :weak(doubt) }) }
    }

    found
  })
}

fn lone_problem(group: Group) -> Problem? {
  if group.translation.is_empty() {
    :omitted
  } else if group.original.is_empty() {
    :added
  } else {
    none
  }
}

fn figures_of(document: Document, span: Span, uses_scales: Bool) -> List<Figure> {
  found = document.sentences[span.start..span.end].flat_map(sentence => sentence.figures)
  if uses_scales { found } else { found.map(figure => figure.without_scale()) }
}
