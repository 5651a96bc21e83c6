// Finds the cheapest way to group two lists of sentences, by dynamic programming. A cost is minus
// the logarithm of a likelihood, so costs add up and a good match has a negative one.
import ./alignment { Alignment, Group }
import ./corridor { Corridor, Point, margin }
import ./spans { Span }

// How many sentences a group takes from each side, and the cost of that shape's rarity.
table Shape    | original: Size | translation: Size | cost: F64 {
  one_to_one   | 1              | 1                 | 0.1
  two_to_one   | 2              | 1                 | 2.6
  one_to_two   | 1              | 2                 | 2.6
  two_to_two   | 2              | 2                 | 4.8
  three_to_one | 3              | 1                 | 4.8
  one_to_three | 1              | 3                 | 4.8
  four_to_one  | 4              | 1                 | 6.5
  one_to_four  | 1              | 4                 | 6.5
  omitted      | 1              | 0                 | 0.9
  added        | 0              | 1                 | 0.9
}

// The most sentences that any shape takes from one side.
pub const max_group_side = 4

fn Shape.is_lone(self) -> Bool { self is :omitted | :added }

// This is paid once for each run of sentences with no partner, which keeps an omitted passage in
// one piece.
const lone_run_cost = 2.0

// What a route has paid for when it reaches a point. Each match pays for the seam before it. If
// lone sentences come first, it may pay at any point among them, since a paragraph's break is still
// there in a translation that leaves out the paragraph's first sentence.
type Stage = after_match | in_run | in_run_past_seam

// The cheapest way to go on from some point: its cost to the end, its first group, and the stage
// after that group.
data Route { cost: F64 = F64.infinity(), first: Shape? = none, then: Stage = :after_match }

fn Route.plus(self, cost: F64) -> Route { Route { ..self, cost: @cost + cost } }

fn cheaper(a: Route, b: Route) -> Route {
  if b.cost < a.cost { b } else { a }
}

// The cost from a point to the end, at each Stage. There are millions of points, so the routes
// themselves aren't kept, and are worked out again for the few that are followed.
type Costs = [F64; 3]

// The best route that starts with a group of this shape, which leads to a point with these costs.
fn route_by(shape: Shape, then: Stage, next: Costs) -> Route {
  Route { cost: shape.cost + next[Int(then)], first: shape, then }
}

// The costs at each point of one row of the corridor.
data RowCosts { first_column: Size, costs: List<Costs> }

// Returns the grouping and its cost. The corridor is widened where it's in the way.
// `match_cost` is only asked about groups that have sentences on both sides, and `seam_cost` about
// points that have a sentence after them on both sides.
pub fn cheapest(
  take corridor: Corridor,
  match_cost: fn(Group) -> F64,
  seam_cost: fn(Point) -> F64,
) -> (Alignment, F64) {
  claim result.0.original_count == (old corridor).end.row
  claim result.0.translation_count == (old corridor).end.column

  var widening: Size = margin
  loop {
    rows = all_costs(corridor, match_cost, seam_cost)
    found = follow(corridor.end, point => choose(rows, point, corridor.end, match_cost, seam_cost))
    widening *= 2
    corridor = corridor.widened_for(found, widening)
      else return (found, rows[0].costs[0][Int(Stage.after_match)])
  }
}

fn all_costs(
  corridor: Corridor,
  match_cost: fn(Group) -> F64,
  seam_cost: fn(Point) -> F64,
) -> List<RowCosts> {
  // A run at the end has no match after it, and so can't be past a seam.
  done: Costs = [0.0, 0.0, F64.infinity()]
  var rows = corridor.rows.map(columns => RowCosts {
    first_column: columns.start,
    costs: List.filled(columns.size(), done),
  })

  for row, columns in reverse corridor.rows {
    for column in reverse columns.start..columns.end {
      point = Point { row, column }
      if point != corridor.end {
        routes = choose(rows, point, corridor.end, match_cost, seam_cost)
        rows[row].costs[column - columns.start] = [routes[0].cost, routes[1].cost, routes[2].cost]
      }
    }
  }

  rows
}

// Returns the best route at each Stage. The costs at all later points have to be in `rows` already.
fn choose(
  rows: [RowCosts],
  point: Point,
  end: Point,
  match_cost: fn(Group) -> F64,
  seam_cost: fn(Point) -> F64,
) -> [Route; 3] {
  var matched = Route {}, lone = Route {}, lone_past_seam = Route {}
  for shape in Shape.all {
    original = Span { start: point.row, end: point.row + shape.original }
    translation = Span { start: point.column, end: point.column + shape.translation }
    next_row = rows.get(original.end) else continue
    next = next_row.costs.get(translation.end - next_row.first_column) else continue
    if shape.is_lone() {
      lone = cheaper(lone, route_by(shape, :in_run, next))
      lone_past_seam = cheaper(lone_past_seam, route_by(shape, :in_run_past_seam, next))
    } else {
      cost = match_cost(Group { original, translation })
      matched = cheaper(matched, route_by(shape, :after_match, next).plus(cost))
    }
  }

  has_seam = point.row < end.row and point.column < end.column
  seam = if has_seam { seam_cost(point) } else { F64.infinity() }
  run = cheaper(lone, lone_past_seam.plus(seam))
  after_match = cheaper(matched.plus(seam), run.plus(lone_run_cost))
  in_run = cheaper(matched.plus(seam), run)
  in_run_past_seam = cheaper(matched, lone_past_seam)
  [after_match, in_run, in_run_past_seam]
}

fn follow(end: Point, routes_from: fn(Point) -> [Route; 3]) -> Alignment {
  var found = Alignment.new(), stage = Stage.after_match
  while found.original_count != end.row or found.translation_count != end.column {
    point = Point { row: found.original_count, column: found.translation_count }
    route = routes_from(point)[Int(stage)]
    shape = route.first else panic("the route stops short of the end")
    found.add_group(shape.original, shape.translation)
    stage = route.then
  }

  found
}
