// The wording of the notes on findings and verdicts, which the screen and the list share.
import extra/tui
import ./columns { Mismatch }
import ./compare { Difference }
import ./document { Document, Sentence }
import ./figures { Figure }
import ./findings { Finding }
import ./marks { Mark, mark }
import ./notation { Notation }
import ./spots { Content, Spot }
import ./value { Value }
import ./verdicts { Verdict }

const quoted_columns = 24

pub fn of_finding(finding: Finding, original: Document, translation: Document) -> Text {
  group = finding.group
  text = match finding.problem {
    :omitted => "omitted: {quoted(original.sentences[group.original.start])}"
    :added => "not in the original: {quoted(translation.sentences[group.translation.start])}"
    :weak(doubt) => "weak match: {doubt.reason}"
    :figures(mismatches) =>
      mismatches.map(each => of_mismatch(each, translation.language.notation)).join("; ")
  }

  "{mark(finding.problem).symbol} {text}"
}

fn quoted(sentence: Sentence) -> Text { "“{tui.truncate(sentence.text, quoted_columns)}”" }

fn of_mismatch(mismatch: Mismatch, notation: Notation) -> Text {
  text = described(mismatch.difference, notation)
  if mismatch.cell is some(cell) { "column {cell + 1} {text}" } else { text }
}

// Both sides' values are given in the translation's notation. Otherwise a 1,750 that was copied
// into French would seem to differ from itself.
fn described(difference: Difference, notation: Notation) -> Text {
  (ours, theirs) = (listed(difference.translation, notation), listed(difference.original, notation))
  if ours == "" { return "lacks the original's {theirs}" }
  if theirs == "" { return "has {ours}, which the original lacks" }
  "has {ours} where the original has {theirs}"
}

fn listed(found: [Figure], notation: Notation) -> Text {
  texts = found.map(figure => match figure.reading {
    :number(value) => notation.format(value, groups_four_digits: not figure.is_ungrouped())
    :compound(_, _) if figure.scale == 0 => figure.spelling
    :compound(_, _) => "{figure.spelling} × {notation.format(Value(false, [1], figure.scale))}"
  })

  texts.join("; ")
}

// The lines for a spot's verdict, and for those of its rechecks that stand in this passage.
pub fn of_verdicts(spot: Spot, passage: Size) -> List<(Mark, Text)> {
  var placed = List<(Mark, Verdict)>()
  if spot.verdict is some(own) {
    placed.push((if spot.is_fine() { :fine } else { :error }, own.value))
  }

  for recheck in spot.rechecks {
    if recheck.passage == passage { placed.push((:recheck, recheck.verdict)) }
  }

  placed.flat_map(
    ((shown, verdict)) => of_verdict(verdict, shown, spot.content).map(line => (shown, line))
  )
}

// A verdict quotes its old sentences where the panes may no longer have them.
fn of_verdict(verdict: Verdict, shown: Mark, content: Content) -> List<Text> {
  remark = verdict.remark() else ""
  headline = "{shown.symbol} {if remark == "" { shown.name } else { remark }}"
  (original, translation) =
    (or_dash(verdict.subject.original), or_dash(verdict.subject.translation))
  match (content, shown) {
    (:stray(_), _) => [headline, "original was: {original}", "was: {translation}"]
    (:sentences(_), :recheck) => [headline, "was: {translation}"]
    (:sentences(_), _) => [headline]
  }
}

pub fn or_dash(sentences: Str) -> Str {
  if sentences == "" { "—" } else { sentences }
}
