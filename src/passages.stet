// Lines up several translations' groups, which each cut the original in their own places. A passage
// is the least stretch of text that splits no group of any translation.
part proofs/passages

import ./alignment { Alignment, Group, original_before, translation_before }
import ./spans { Span }

// One translation's share of a passage. `groups` are positions in its alignment.
pub data Share { groups: Span, sentences: Span }
pub data Passage { original: Span, shares: List<Share> }

// Whether each of `count` sentences is in exactly one of the spans, in order, and nothing else is.
pub spec fn hold_each_once(spans: [Span], count: Int) -> Bool {
  (every sentence: Int {
    spans.count(span => span.start <= sentence < span.end)
      == if 0 <= sentence < count { 1 } else { 0 }
  })
    and every later in 0..spans.size {
      every earlier in 0..later { spans[earlier].end <= spans[later].start }
    }
}

// Whether a share is whole groups of this alignment, which hold just its sentences and just these
// of the original.
pub spec fn is_whole(share: Share, original: Span, groups: [Group]) -> Bool {
  share.groups.end <= groups.size
    and original.start == original_before(groups, share.groups.start)
    and original.end == original_before(groups, share.groups.end)
    and share.sentences.start == translation_before(groups, share.groups.start)
    and share.sentences.end == translation_before(groups, share.groups.end)
}

// Whether the passages hold every group and every sentence of one alignment once and in order.
pub spec fn are_lined_up(passages: [Passage], translation: Int, aligned: Alignment) -> Bool {
  (every passage in passages {
    0 <= translation < passage.shares.size
      and is_whole(passage.shares[translation], passage.original, aligned.groups)
  })
    and (every at, passage in passages {
      passage.shares[translation].groups.start == groups_before(passages, translation, at)
    })
    and groups_before(passages, translation, passages.size) == aligned.groups.size
}

pub spec fn groups_before(passages: [Passage], translation: Int, count: Int) -> Int {
  passage = passages.get(count - 1) else return 0
  passage.shares.get(translation)?.groups.end else 0
}

pub spec fn originals(passages: [Passage]) -> [Span] { passages.map(passage => passage.original) }

pub spec fn shares_of(passages: [Passage], translation: Int) -> [Span] {
  passages.map(passage => passage.shares.get(translation)?.sentences else Span { start: 0, end: 0 })
}

pub proof fn no_sentence_is_lost(passages: [Passage], translation: Int, aligned: Alignment) {
  require are_lined_up(passages, translation, aligned)
  claim hold_each_once(originals(passages), aligned.original_count)
  claim hold_each_once(shares_of(passages, translation), aligned.translation_count)

  leave_no_gap(originals(passages), aligned.original_count)
  leave_no_gap(shares_of(passages, translation), aligned.translation_count)
}

pub fn line_up(alignments: [Alignment]) -> List<Passage> {
  require alignments.all(each => each.original_count == alignments[0].original_count)
  claim every passage in result { passage.shares.size == alignments.size }
  claim every at, aligned in alignments { are_lined_up(result, at, aligned) }
  claim every passage in result {
    any share in passage.shares { not share.groups.is_empty() }
  }

  origin = Span { start: 0, end: 0 }
  shares = alignments.map(_ => Share { groups: origin, sentences: origin })
  var passage = Passage { original: origin, shares }, found = List<Passage>()
  loop {
    // Every translation's groups end together at the end of each passage.
    invariant passage.splits_no_group(alignments)
      and found.all(each => each.splits_no_group(alignments))
    invariant every at, share in passage.shares {
      share.groups.end == groups_before(found, at, found.size)
    }

    invariant every index, each in found {
      every at, share in each.shares { share.groups.start == groups_before(found, at, index) }
    }

    passage = passage.next(alignments)
    if passage.shares.all(share => share.groups.is_empty()) { return found }
    found.push(passage)
  }
}

// Returns an empty passage at the end of the texts.
fn Passage.next(self, alignments: [Alignment]) -> Passage {
  proved require every each in alignments { each.original_count == alignments[0].original_count }
  proved require @splits_no_group(alignments)
  claim result.grows_from(self, alignments) and result.splits_no_group(alignments)
  claim if every share in result.shares { share.groups.start == share.groups.end } {
    every at, share in @shares { share.groups.end == alignments[at].groups.size }
  }

  var next = Passage {
    original: after(@original),
    shares: @shares.map(share => Share {
      groups: after(share.groups),
      sentences: after(share.sentences),
    }),
  }

  prove next.grows_from(self, alignments)

  // A sentence that was added between two passages is a passage by itself.
  if next.take_groups(alignments, original => original.is_empty()) { return next }

  _ = next.take_groups(alignments, _ => true)
  loop {
    invariant next.grows_from(self, alignments)
    invariant every at, share in next.shares {
      share.groups.start < share.groups.end or share.groups.end == alignments[at].groups.size
    }

    end = next.original.end
    if not next.take_groups(alignments, original => original.start < end) { return next }
  }
}

fn after(span: Span) -> Span { Span { start: span.end, end: span.end } }

// Takes each translation's next group, if its part of the original is wanted. Returns whether it
// took any.
fn Passage.take_groups(edit self, alignments: [Alignment], is_wanted: fn(Span) -> Bool) -> Bool {
  spec before = old self
  proved require @shares.size == alignments.size
  claim @shares.size == before.shares.size and @original.start == before.original.start
  claim every at, share in @shares {
    share.has_taken(before.shares[at], alignments[at], is_wanted, @original.end)
  }

  claim @original.end >= before.original.end
  claim @original.end == before.original.end or any at in 0..@shares.size {
    @shares[at].groups.end != before.shares[at].groups.end
      and @original.end == original_before(alignments[at].groups, @shares[at].groups.end)
  }

  claim result
    == any at in 0..@shares.size { @shares[at].groups.end != before.shares[at].groups.end }

  var took_any = false
  for at, edit share in @shares {
    if alignments[at].groups.get(share.groups.end) is some(group) and is_wanted(group.original) {
      share.groups.end += 1
      share.sentences.end = group.translation.end
      @original.end = max(@original.end, group.original.end)
      took_any = true
    }
  }

  took_any
}
