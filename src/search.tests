import random

type Count = Int where 0 <= it <= 5

// An arbitrary cost from -6 to 6, which is always the same for one seed and group.
fn drawn_cost(seed: u16, group: Group) -> F64 {
  ends = [group.original.start, group.original.end, group.translation.start, group.translation.end]
  var key = Int(seed)
  for end in ends { key = key * 8 + end }
  var rng = random.new(key)
  rng.float() * 12.0 - 6.0
}

fn drawn_seam(seed: u16, point: Point) -> F64 {
  drawn_cost(seed, Group {
    original: Span { start: point.row, end: point.row },
    translation: Span { start: point.column, end: point.column },
  })
}

// `run` is the lone groups that come right before this one.
fn group_cost(seed: u16, group: Group, run: [Group]) -> F64 {
  sizes = (group.original.size(), group.translation.size())
  shape = Shape.all.first_where(each => (each.original, each.translation) == sizes)
    else return F64.infinity()
  if group.is_lone() {
    return shape.cost + if run.is_empty() { lone_run_cost } else { 0.0 }
  }

  var seam = F64.infinity()
  for each in run + [group] {
    seam = min(seam, drawn_seam(seed, Point {
      row: each.original.start,
      column: each.translation.start,
    }))
  }

  shape.cost + drawn_cost(seed, group) + seam
}

fn run_after(run: [Group], group: Group) -> List<Group> {
  if group.is_lone() { run + [group] } else { [] }
}

// Tries every grouping of the sentences in `rest`.
fn lowest_cost(seed: u16, rest: Group, run: [Group]) -> F64 {
  if rest.original.is_empty() and rest.translation.is_empty() { return 0.0 }

  var lowest = F64.infinity()
  for row in rest.original.start..=rest.original.end {
    for column in rest.translation.start..=rest.translation.end {
      first = Group {
        original: Span { ..rest.original, end: row },
        translation: Span { ..rest.translation, end: column },
      }

      cost = group_cost(seed, first, run)
      if cost == F64.infinity() { continue }

      later = Group {
        original: Span { ..rest.original, start: row },
        translation: Span { ..rest.translation, start: column },
      }

      lowest = min(lowest, cost + lowest_cost(seed, later, run_after(run, first)))
    }
  }

  lowest
}

test "no grouping is cheaper than the one that's found" (seed: u16, rows: Count, columns: Count) {
  corridor = Corridor(Point { row: rows, column: columns }, [])
  (found, cost) =
    cheapest(corridor, group => drawn_cost(seed, group), point => drawn_seam(seed, point))
  whole = Group {
    original: Span { start: 0, end: rows },
    translation: Span { start: 0, end: columns },
  }

  expect (cost - lowest_cost(seed, whole, [])).abs() < 1e-9

  var total = 0.0, run = List<Group>()
  for group in found.groups {
    total += group_cost(seed, group, run)
    run = run_after(run, group)
  }

  expect (cost - total).abs() < 1e-9
}

test "the search gets past wrong anchors" {
  anchors = List.filled_by(50, at => Point { row: 20 + at, column: 120 + at })
  (found, _) = cheapest(
    Corridor(Point { row: 200, column: 200 }, anchors),
    group => if group.original == group.translation { -1.0 } else { 1.0 },
    _ => 0.0,
  )
  expect found.groups.all(group => group.original == group.translation)
}
