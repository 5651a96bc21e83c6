import ./helpers { alignment_of }

// How many sentences each text has in each passage.
fn sizes(first: [(Size, Size)], second: [(Size, Size)]) -> Text {
  line_up([alignment_of(first), alignment_of(second)])
    .map(passage => [passage.original] + passage.shares.map(share => share.sentences))
    .map(spans => spans.map(span => "{span.size()}").join(":"))
    .join(" ")
}

test "joins that overlap make one passage" {
  expect sizes([(2, 1), (1, 1), (1, 2)], [(1, 1), (2, 1), (1, 1)]) == "3:2:2 1:2:1"
}

test "an omitted or added sentence is a passage by itself" {
  expect sizes([(1, 1), (1, 0), (1, 1)], [(1, 1), (1, 1), (0, 1), (1, 1)])
    == "1:1:1 1:0:1 0:0:1 1:1:1"
}

test "a sentence that's added inside another translation's join stays in its place" {
  expect sizes([(2, 1)], [(1, 1), (0, 1), (1, 1)]) == "2:1:3"
}

// Turns any numbers into groups for an original of `count` sentences.
fn drawn_alignment(count: Size, picks: [u8]) -> Alignment {
  var built = Alignment.new()
  for pick in picks {
    (original, translation) = (min(pick % 3, count - built.original_count), pick / 3 % 3)
    if original + translation > 0 { built.add_group(original, translation) }
  }

  while built.original_count < count { built.add_group(1, 1) }
  built
}

fn positions(spans: [Span]) -> List<Int> {
  spans.flat_map(span => List.filled_by(span.size(), at => span.start + at))
}

fn up_to(count: Size) -> List<Int> { positions([Span { start: 0, end: count }]) }

test "passages hold every sentence once, in order, and split no group" (
  size: u8,
  a: List<u8>,
  b: List<u8>,
  c: List<u8>,
) {
  count = size % 20
  alignments = [drawn_alignment(count, a), drawn_alignment(count, b), drawn_alignment(count, c)]
  found = line_up(alignments)
  expect positions(found.map(passage => passage.original)) == up_to(count)
  for at, aligned in alignments {
    expect positions(found.map(passage => passage.shares[at].sentences))
      == up_to(aligned.translation_count)
    expect positions(found.map(passage => passage.shares[at].groups)) == up_to(aligned.groups.size)
    for passage in found {
      share = passage.shares[at]
      groups = aligned.groups[share.groups.start..share.groups.end]
      expect positions(groups.map(group => group.original)) == positions([passage.original])
      expect positions(groups.map(group => group.translation)) == positions([share.sentences])
    }
  }
}

test "a passage is no longer than some translation's joins make it" (
  size: u8,
  a: List<u8>,
  b: List<u8>,
  c: List<u8>,
) {
  count = size % 20
  alignments = [drawn_alignment(count, a), drawn_alignment(count, b), drawn_alignment(count, c)]
  starts = line_up(alignments).map(passage => passage.original.start)
  for cut in 0..count {
    splits_a_group = alignments.any(
      aligned => aligned.groups.any(group => group.original.start < cut < group.original.end)
    )
    expect starts.has(cut) != splits_a_group
  }
}
