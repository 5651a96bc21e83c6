// Lines up several translations' groups, which each cut the original in their own places. A passage
// is the least stretch of text that splits no group of any translation.
import ./alignment { Alignment, Span }

// One translation's share of a passage. `groups` are positions in its alignment.
pub data Share { groups: Span, sentences: Span }
pub data Passage { original: Span, shares: List<Share> }

pub fn line_up(alignments: [Alignment]) -> List<Passage> {
  require alignments.all(each => each.original_count == alignments[0].original_count)

  origin = Span { start: 0, end: 0 }
  shares = alignments.map(_ => Share { groups: origin, sentences: origin })
  var passage = Passage { original: origin, shares }, found = List<Passage>()
  loop {
    passage = passage.next(alignments)
    if passage.shares.all(share => share.groups.is_empty()) { return found }
    found.push(passage)
  }
}

// Returns an empty passage at the end of the texts.
fn Passage.next(self, alignments: [Alignment]) -> Passage {
  var next = Passage {
    original: after(@original),
    shares: @shares.map(share => Share {
      groups: after(share.groups),
      sentences: after(share.sentences),
    }),
  }

  // A sentence that was added between two passages is a passage by itself.
  if next.take_groups(alignments, original => original.is_empty()) { return next }

  _ = next.take_groups(alignments, _ => true)
  loop {
    end = next.original.end
    if not next.take_groups(alignments, original => original.start < end) { return next }
  }
}

fn after(span: Span) -> Span { Span { start: span.end, end: span.end } }

// Takes each translation's next group, if its part of the original is wanted. Returns whether it
// took any.
fn Passage.take_groups(edit self, alignments: [Alignment], is_wanted: fn(Span) -> Bool) -> Bool {
  var took_any = false
  for at, edit share in @shares {
    if alignments[at].groups.get(share.groups.end) is some(group) and is_wanted(group.original) {
      share.groups.end += 1
      share.sentences.end = group.translation.end
      @original.end = max(@original.end, group.original.end)
      took_any = true
    }
  }

  took_any
}
