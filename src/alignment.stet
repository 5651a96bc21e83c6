// How the sentences of an original and one translation are grouped.
import ./spans { Span }

// Some sentences of each text. One side is empty if the other has no partner.
pub data Group { original: Span, translation: Span }

pub fn Group.is_lone(self) -> Bool { @original.is_empty() or @translation.is_empty() }

// The groups of the first `original_count` and `translation_count` sentences.
pub type Alignment {
  pub readonly groups: List<Group> = [],
  pub readonly original_count: Size = 0,
  pub readonly translation_count: Size = 0,
}
  // Every sentence belongs to exactly one group, and the groups hold nothing else.
  claim every sentence: Int {
    @groups.count(group => group.original.start <= sentence < group.original.end)
      == if 0 <= sentence < @original_count { 1 } else { 0 }
  }
  claim every sentence: Int {
    @groups.count(group => group.translation.start <= sentence < group.translation.end)
      == if 0 <= sentence < @translation_count { 1 } else { 0 }
  }
  // Groups never cross.
  claim every later in 0..@groups.size {
    every earlier in 0..later {
      @groups[earlier].original.end <= @groups[later].original.start
        and @groups[earlier].translation.end <= @groups[later].translation.start
    }
  }
  claim every group in @groups {
    group.original.end <= @original_count and group.translation.end <= @translation_count
  }
  // Each group has a sentence, and starts where the one before it ends.
  claim every at, group in @groups {
    (group.original.start < group.original.end or group.translation.start < group.translation.end)
      and group.original.start == original_before(@groups, at)
      and group.translation.start == translation_before(@groups, at)
  }
  claim @original_count == original_before(@groups, @groups.size)
  claim @translation_count == translation_before(@groups, @groups.size)

// How many sentences of each text are in the first `count` groups.
pub spec fn original_before(groups: [Group], count: Int) -> Int {
  groups.get(count - 1)?.original.end else 0
}

pub spec fn translation_before(groups: [Group], count: Int) -> Int {
  groups.get(count - 1)?.translation.end else 0
}

pub fn Alignment.new() -> Alignment { Alignment {} }

// Makes a group of the next so many sentences on each side.
pub fn Alignment.add_group(edit self, original_size: Size, translation_size: Size) {
  require original_size + translation_size > 0

  original = Span { start: @original_count, end: @original_count + original_size }
  translation = Span { start: @translation_count, end: @translation_count + translation_size }
  @groups.push(Group { original, translation })
  @original_count = original.end
  @translation_count = translation.end
}
