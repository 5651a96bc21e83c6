// Finds the cheapest way to group two lists of sentences, by dynamic programming. A cost is minus
// the logarithm of a likelihood, so costs add up and a good match has a negative one.
import ./alignment { Alignment, Group, Span }

// How many sentences a group takes from each side, and the cost of that shape's rarity.
table Shape    | original: Size | translation: Size | cost: F64 {
  one_to_one   | 1              | 1                 | 0.1
  two_to_one   | 2              | 1                 | 2.6
  one_to_two   | 1              | 2                 | 2.6
  two_to_two   | 2              | 2                 | 4.8
  three_to_one | 3              | 1                 | 4.8
  one_to_three | 1              | 3                 | 4.8
  four_to_one  | 4              | 1                 | 6.5
  one_to_four  | 1              | 4                 | 6.5
  omitted      | 1              | 0                 | 0.9
  added        | 0              | 1                 | 0.9
}

fn Shape.is_lone(self) -> Bool { self is :omitted | :added }

// This is paid once for each run of sentences with no partner, which keeps an omitted passage in
// one piece.
const lone_run_cost = 2.0

// The cheapest way to go on from some point: its cost to the end, and its first group.
data Route { cost: F64 = F64.infinity(), first: Shape? = none }

fn cheaper(a: Route, b: Route) -> Route {
  if b.cost < a.cost { b } else { a }
}

// The best route from a point depends on whether a run of lone sentences has been paid for.
data Choice { after_match: Route, after_lone: Route }

// `match_cost` is only asked about groups that have sentences on both sides.
pub fn cheapest(
  original_count: Size,
  translation_count: Size,
  match_cost: fn(Group) -> F64,
) -> (Alignment, F64) {
  claim result.0.original_count == original_count
  claim result.0.translation_count == translation_count

  done = Route { cost: 0.0 }
  var rows = List.filled(original_count + 1, List.filled(translation_count + 1, Choice {
    after_match: done,
    after_lone: done,
  }))

  for row in reverse 0..original_count + 1 {
    for column in reverse 0..translation_count + 1 {
      if row == original_count and column == translation_count { continue }

      var matched = Route {}, lone = Route {}
      for shape in Shape.all {
        original = Span { start: row, end: row + shape.original }
        translation = Span { start: column, end: column + shape.translation }
        next = rows.get(original.end)?.get(translation.end) else continue
        if shape.is_lone() {
          lone = cheaper(lone, Route { cost: shape.cost + next.after_lone.cost, first: shape })
        } else {
          cost = shape.cost + match_cost(Group { original, translation }) + next.after_match.cost
          matched = cheaper(matched, Route { cost, first: shape })
        }
      }

      rows[row][column] = Choice {
        after_match: cheaper(matched, Route { ..lone, cost: lone.cost + lone_run_cost }),
        after_lone: cheaper(matched, lone),
      }
    }
  }

  var found = Alignment.new(), is_after_lone = false
  while found.original_count != original_count or found.translation_count != translation_count {
    choice = rows[found.original_count][found.translation_count]
    route = if is_after_lone { choice.after_lone } else { choice.after_match }
    shape = route.first else panic("the route stops short of the end")
    found.add_group(shape.original, shape.translation)
    is_after_lone = shape.is_lone()
  }

  (found, rows[0][0].after_match.cost)
}
