// The reviser's verdicts, in terms that outlast the texts' names, layout and other sentences.
import unicode
import ./characters { is_wide, last_char }
import ./repeats { Occurrence }

// A sentence of the original, by its wording and that of the sentences around it.
pub data Landmark { text: Text, occurrence: Occurrence, before: Text, after: Text }

// The spot that a verdict is about, with its sentences as they were written. `language` is in lower
// case, and `start` is none if the spot was added.
pub data Subject {
  language: Text,
  original: Text,
  translation: Text,
  occurrence: Occurrence,
  start: Landmark?,
}

// "Fine" lists the findings that she saw.
pub type Judgment = fine(findings: List<Text>) | error(remark: Text)

// An error `stands_alone` if she has upheld it since it lost its place in the texts.
pub data Verdict { subject: Subject, judgment: Judgment, stands_alone: Bool = false }

pub fn Verdict.remark(self) -> Text? {
  if @judgment is :error(remark) { remark } else { none }
}

// The text without its spacing, except for a blank wherever two words or numbers would run
// together.
pub fn wording(text: Str) -> Text {
  var kept = ""
  for word in unicode.words(text) {
    if (last_char(kept), word.chars.first()) is (some(last), some(first))
        and would_run_together(last, first) {
      kept.push(' ')
    }

    kept.add(word)
  }

  kept
}

// Wide characters belong to scripts whose lines may be wrapped anywhere.
fn would_run_together(last: Char, first: Char) -> Bool {
  not [last, first].any(is_wide)
    and ([last, first].all(unicode.is_letter) or [last, first].all(unicode.is_digit))
}

// What identical spots share. No wording has a line break.
pub fn key(language: Str, original: Str, translation: Str) -> Text {
  "{language}\n{wording(original)}\n{wording(translation)}"
}

pub fn Subject.is_same_spot(self, other: Subject) -> Bool {
  @language == other.language
    and @occurrence == other.occurrence
    and wording(@original) == wording(other.original)
    and wording(@translation) == wording(other.translation)
    and not ((@start, other.start) is (some(ours), some(theirs)) and ours.is_other_copy(theirs))
}

// A repeated sentence may be put right in one place and get the same mistake in another.
fn Landmark.is_other_copy(self, other: Landmark) -> Bool {
  is_repeated = @occurrence.count > 1 or other.occurrence.count > 1
  if is_repeated and (@before != other.before or @after != other.after) { return true }

  @text == other.text
    and @occurrence.count == other.occurrence.count
    and @occurrence.number != other.occurrence.number
}

// Subjects that are the same spot have the same one of these, and few others do.
fn Subject.lookup_key(self) -> (Text, Size) {
  (key(@language, @original, @translation), @occurrence.number)
}

// What one key does. `seen` has the verdicts on the screen that she replaces or removes.
pub data Change { seen: List<Verdict>, given: List<Verdict> }

// A new verdict also replaces one that wasn't on the screen, such as another reader's, if that's
// about the same spot.
spec fn Change.replaces(self, verdict: Verdict) -> Bool {
  @seen.has(verdict) or any given in @given { given.subject.is_same_spot(verdict.subject) }
}

// The new verdicts take the place of the first that's replaced, so that the others keep their
// order.
pub fn Change.applied_to(self, verdicts: [Verdict]) -> List<Verdict> {
  // No verdict is lost but those that she replaces or removes, and none is made up.
  claim every verdict: Verdict {
    result.has(verdict)
      == (@given.has(verdict)
        or (verdicts.has(verdict)
          and not @seen.has(verdict)
          and not any given in @given { given.subject.is_same_spot(verdict.subject) }))
  }

  // Both lists may have thousands, which is too many to compare in pairs.
  by_key = @given.group_by(given => given.subject.lookup_key())
  var kept = List<Verdict>(), gap: Size? = none
  for at, verdict in verdicts {
    invariant every each: Verdict {
      kept.has(each) == (verdicts[..at].has(each) and not @replaces(each))
    }

    is_replaced = @seen.has(verdict)
      or (by_key.get(verdict.subject.lookup_key()) is some(near)
        and near.any(given => given.subject.is_same_spot(verdict.subject)))
    prove is_replaced == @replaces(verdict)
    if not is_replaced { kept.push(verdict) } else if gap is none { gap = kept.size }
  }

  later = kept.split_off(gap else kept.size)
  kept.extend(@given)
  kept.append(later)
  kept
}
