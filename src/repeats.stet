// Tells identical texts apart by their order.

// One of `count` identical texts, with `number` of them before it.
pub data Occurrence { number: Size, count: Size }

pub type Repeats { pub readonly texts: List<Text>, positions: Map<Text, List<Size>> }

pub fn Repeats.new(take texts: List<Text>) -> Repeats {
  var positions = Map<Text, List<Size>>()
  for at, text in texts { positions.get_or_insert(text, []).push(at) }
  Repeats { texts, positions }
}

pub fn Repeats.positions_of(self, text: Text) -> [Size] { @positions.get(text) else [] }

pub fn Repeats.occurrence(self, at: Size) -> Occurrence {
  twins = @positions_of(@texts[at])
  Occurrence { number: twins.partition_point(twin => twin < at), count: twins.size }
}
