// The part of the search that's worth doing. Comparing every sentence of a long report with every
// sentence of its translation would take minutes, and nearly all of those pairs are far apart.
import ./alignment { Alignment }
import ./spans { Span }

// The point after `row` sentences of the original and `column` sentences of the translation.
pub data Point { row: Size, column: Size }

// The columns to search in each row. They always hold a route from the start to `end`.
pub type Corridor { pub readonly rows: List<Span>, pub readonly end: Point }

// How many sentences a route may drift from the straight line between two anchors.
const drift = 48

// How many sentences wrong an anchor may be, before the corridor has to be widened.
pub const margin = 8

// A route that comes this close to the edge may have been kept from a better one.
const clearance = 3

// Widening stops at this many points, plus so many for each row. A route between unrelated texts
// keeps wandering to the edge, and would go on until every pair of sentences had been compared.
const base_points = 3_000_000
const points_per_row = 100

// An anchor is a point that the route probably passes. They can be in any order, and some wrong.
pub fn Corridor.new(end: Point, anchors: [Point]) -> Corridor {
  claim result.end == end

  var rows: List<Span> = [Span { start: 0, end: 1 }], from = Point { row: 0, column: 0 }
  for to in longest_chain(anchors) + [end] {
    (height, width) = (to.row - from.row, to.column - from.column)
    slope = width.ceil_div(max(height, 1))
    for step in 0..=height {
      middle = from.column + step * width / max(height, 1)
      start = max(middle - drift * slope, from.column)
      last = min(middle + drift * slope, to.column)
      if step == 0 {
        rows[from.row].end = last + 1
      } else {
        rows.push(Span { start, end: last + 1 })
      }
    }

    from = to
  }

  Corridor { rows, end }.widened(margin, _ => true)
}

// The largest set of the points in which no two cross, in order.
fn longest_chain(anchors: [Point]) -> List<Point> {
  points = anchors.sorted_by(point => (point.row, point.column))

  // `tails[n]` is the point with the lowest column that ends a chain of n + 1 points.
  var tails = List<Size>(), previous = List<Size?>()
  for at, point in points {
    length = tails.partition_point(tail => points[tail].column <= point.column)
    previous.push(tails.get(length - 1))
    if length == tails.size { tails.push(at) } else { tails[length] = at }
  }

  var chain = List<Point>(), next: Size? = tails.last()
  while next is some(at) {
    chain.push(points[at])
    next = previous[at]
  }

  chain.reversed()
}

// Makes room around each place where the route comes near the edge. Returns none if it never does,
// or if the corridor would be too large to search.
pub fn Corridor.widened_for(self, route: Alignment, amount: Size) -> Corridor? {
  claim if result is some(corridor) { corridor.end == @end }

  tight_rows = route.groups
    .filter(group => not @is_clear(group.original.start, group.translation.start))
    .map(group => group.original.start)
  if tight_rows.is_empty() { return none }

  reach = 4 * amount
  wider = @widened(amount, row => {
    nearest = tight_rows.get(tight_rows.partition_point(tight => tight < row - reach))
    nearest is some(tight) and tight <= row + reach
  })

  points = wider.rows.sum(columns => columns.end - columns.start)
  if points <= base_points + points_per_row * @rows.size { wider } else { none }
}

fn Corridor.is_clear(self, row: Size, column: Size) -> Bool {
  @rows[max(row - clearance, 0)].end > min(column + clearance, @end.column)
    and @rows[min(row + clearance, @end.row)].start <= max(column - clearance, 0)
}

fn Corridor.widened(self, amount: Size, needs_room: fn(Size) -> Bool) -> Corridor {
  rows = List.filled_by(@rows.size, row => {
    if not needs_room(row) { return @rows[row] }

    start = min(@rows[row].start, @rows[max(row - amount, 0)].start) - amount
    end = max(@rows[row].end, @rows[min(row + amount, @end.row)].end) + amount
    Span { start: max(start, 0), end: min(end, @end.column + 1) }
  })

  Corridor { rows, end: @end }
}
