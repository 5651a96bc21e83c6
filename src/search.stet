// Finds the cheapest way to group two lists of sentences, by dynamic programming. A cost is minus
// the logarithm of a likelihood, so costs add up and a good match has a negative one.
import ./alignment { Alignment, Group, Span }
import ./corridor { Corridor, Point, margin }

// How many sentences a group takes from each side, and the cost of that shape's rarity.
table Shape    | original: Size | translation: Size | cost: F64 {
  one_to_one   | 1              | 1                 | 0.1
  two_to_one   | 2              | 1                 | 2.6
  one_to_two   | 1              | 2                 | 2.6
  two_to_two   | 2              | 2                 | 4.8
  three_to_one | 3              | 1                 | 4.8
  one_to_three | 1              | 3                 | 4.8
  four_to_one  | 4              | 1                 | 6.5
  one_to_four  | 1              | 4                 | 6.5
  omitted      | 1              | 0                 | 0.9
  added        | 0              | 1                 | 0.9
}

// The most sentences that any shape takes from one side.
pub const max_group_side = 4

fn Shape.is_lone(self) -> Bool { self is :omitted | :added }

// This is paid once for each run of sentences with no partner, which keeps an omitted passage in
// one piece.
const lone_run_cost = 2.0

// The cheapest way to go on from some point: its cost to the end, and its first group.
data Route { cost: F64 = F64.infinity(), first: Shape? = none }

fn cheaper(a: Route, b: Route) -> Route {
  if b.cost < a.cost { b } else { a }
}

// The best route from a point depends on whether a run of lone sentences has been paid for.
data Choice { after_match: Route, after_lone: Route }

// The choices at each point of one row of the corridor.
data Row { first_column: Size, choices: List<Choice> }

// Returns the grouping and its cost. The corridor is widened where it's in the way.
// `match_cost` is only asked about groups that have sentences on both sides.
pub fn cheapest(take corridor: Corridor, match_cost: fn(Group) -> F64) -> (Alignment, F64) {
  claim result.0.original_count == (old corridor).end.row
  claim result.0.translation_count == (old corridor).end.column

  var widening: Size = margin
  loop {
    rows = choices(corridor, match_cost)
    found = follow(rows, corridor.end)
    widening *= 2
    corridor =
      corridor.widened_for(found, widening) else return (found, rows[0].choices[0].after_match.cost)
  }
}

fn choices(corridor: Corridor, match_cost: fn(Group) -> F64) -> List<Row> {
  done = Choice { after_match: Route { cost: 0.0 }, after_lone: Route { cost: 0.0 } }
  var rows = corridor.rows.map(columns => Row {
    first_column: columns.start,
    choices: List.filled(columns.size(), done),
  })

  for row, columns in reverse corridor.rows {
    for column in reverse columns.start..columns.end {
      point = Point { row, column }
      if point != corridor.end {
        rows[row].choices[column - columns.start] = choose(rows, point, match_cost)
      }
    }
  }

  rows
}

// The choices at all later points have to be in `rows` already.
fn choose(rows: [Row], point: Point, match_cost: fn(Group) -> F64) -> Choice {
  var matched = Route {}, lone = Route {}
  for shape in Shape.all {
    original = Span { start: point.row, end: point.row + shape.original }
    translation = Span { start: point.column, end: point.column + shape.translation }
    next_row = rows.get(original.end) else continue
    next = next_row.choices.get(translation.end - next_row.first_column) else continue
    if shape.is_lone() {
      lone = cheaper(lone, Route { cost: shape.cost + next.after_lone.cost, first: shape })
    } else {
      cost = shape.cost + match_cost(Group { original, translation }) + next.after_match.cost
      matched = cheaper(matched, Route { cost, first: shape })
    }
  }

  Choice {
    after_match: cheaper(matched, Route { ..lone, cost: lone.cost + lone_run_cost }),
    after_lone: cheaper(matched, lone),
  }
}

fn follow(rows: [Row], end: Point) -> Alignment {
  var found = Alignment.new(), is_after_lone = false
  while found.original_count != end.row or found.translation_count != end.column {
    row = rows[found.original_count]
    choice = row.choices[found.translation_count - row.first_column]
    route = if is_after_lone { choice.after_lone } else { choice.after_match }
    shape = route.first else panic("the route stops short of the end")
    found.add_group(shape.original, shape.translation)
    is_after_lone = shape.is_lone()
  }

  found
}
