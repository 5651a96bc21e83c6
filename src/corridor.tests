fn points(pairs: [(Size, Size)]) -> List<Point> {
  pairs.map(((row, column)) => Point { row, column })
}

test "an anchor that crosses the others is dropped" {
  chain = longest_chain(points([(30, 31), (10, 90), (5, 5), (20, 22), (40, 1)]))
  expect chain == points([(5, 5), (20, 22), (30, 31)])
}

test "a long report's corridor is narrow, even with no anchors" {
  corridor = Corridor(Point { row: 10_000, column: 9_000 }, [])
  expect corridor.rows.all(columns => columns.size() < 150)
}

test "there's always a way through" (rows: u8, columns: u8, marks: List<(u8, u8)>) {
  anchors =
    marks.map(((row, column)) => Point { row: min(row, rows), column: min(column, columns) })
  corridor = Corridor(Point { row: rows, column: columns }, anchors)
  expect corridor.rows.size == Int(rows) + 1
  expect corridor.rows[0].has(0) and corridor.rows[rows].has(columns)
  for row in 1..corridor.rows.size { expect corridor.rows[row - 1].has(corridor.rows[row].start) }
}
