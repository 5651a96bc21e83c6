// A stretch of a list or a text, such as some sentences, groups, passages or bytes.

// The positions from `start` up to, but not including, `end`.
pub data Span { start: Size, end: Size } where start <= end

pub fn Span.size(self) -> Size { @end - @start }
pub fn Span.is_empty(self) -> Bool { @start == @end }
pub fn Span.has(self, position: Int) -> Bool { @start <= position < @end }
pub fn Span.covers(self, other: Span) -> Bool { @start <= other.start and other.end <= @end }

// The positions that are in both spans.
pub fn Span.within(self, other: Span) -> Span {
  start = max(@start, other.start)
  Span { start, end: max(min(@end, other.end), start) }
}
