// Tells identical texts apart by their order.

// One of `count` identical texts, with `number` of them before it.
pub data Occurrence { number: Size, count: Size }

pub type Repeats { pub readonly texts: List<Text>, positions: Map<Text, List<Size>> }
  claim every text: Text { are_positions(@positions.get(text) else [], text, @texts) }

spec fn are_positions(found: [Size], text: Text, texts: [Text]) -> Bool {
  found.size == texts.count(each => each == text) and every number, at in found {
    at < texts.size and texts[at] == text and texts[..at].count(each => each == text) == number
  }
}

pub fn Repeats.new(take texts: List<Text>) -> Repeats {
  var positions = Map<Text, List<Size>>()
  for at, text in texts {
    invariant every any_text: Text {
      are_positions(positions.get(any_text) else [], any_text, texts[..at])
    }

    positions.get_or_insert(text, []).push(at)
  }

  Repeats { texts, positions }
}

pub fn Repeats.positions_of(self, text: Text) -> [Size] { @positions.get(text) else [] }

pub fn Repeats.occurrence(self, at: Size) -> Occurrence {
  claim result.count == @texts.count(each => each == @texts[at])
  claim result.number == @texts[..at].count(each => each == @texts[at])

  twins = @positions_of(@texts[at])
  Occurrence { number: twins.partition_point(twin => twin < at), count: twins.size }
}
