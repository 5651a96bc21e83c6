// What holds while passages are being lined up.
part of passages

proof fn leave_no_gap(spans: [Span], count: Int) {
  require every at, span in spans { span.start == (spans.get(at - 1)?.end else 0) }
  require count == (spans.last()?.end else 0)
  claim hold_each_once(spans, count)
  claim every span in spans { span.end <= count }

  if spans.last() is some(last) { leave_no_gap(spans[..spans.size - 1], last.start) }
}

spec fn Passage.splits_no_group(self, alignments: [Alignment]) -> Bool {
  @shares.size == alignments.size
    and every at, share in @shares { is_whole(share, @original, alignments[at].groups) }
}

// Whether this is the start of the passage after `last`. Some translations may not yet have caught
// up with its end.
spec fn Passage.grows_from(self, last: Passage, alignments: [Alignment]) -> Bool {
  @shares.size == alignments.size
    and last.shares.size == alignments.size
    and @original.start == last.original.end
    and every at, share in @shares {
      share.grows_from(last.shares[at], @original.end, alignments[at])
    }
}

spec fn Share.grows_from(self, last: Share, end: Int, aligned: Alignment) -> Bool {
  @groups.start == last.groups.end
    and @sentences.start == last.sentences.end
    and @groups.end <= aligned.groups.size
    and @sentences.end == translation_before(aligned.groups, @groups.end)
    and original_before(aligned.groups, @groups.end) <= end <= aligned.original_count
}

// Whether this is `before` with its next group added, which ends by `end`. If that group isn't
// wanted, the share has to be unchanged.
spec fn Share.has_taken(
  self,
  before: Share,
  aligned: Alignment,
  is_wanted: fn(Span) -> Bool,
  end: Int,
) -> Bool {
  if aligned.groups.get(before.groups.end) is some(group) and is_wanted(group.original) {
    @groups.start == before.groups.start
      and @groups.end == before.groups.end + 1
      and @sentences.start == before.sentences.start
      and @sentences.end == group.translation.end
      and group.original.end <= end
  } else {
    self == before
  }
}
