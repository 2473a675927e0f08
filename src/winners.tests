import ./published { read_table }

fn winners_of(table: Str, metric: Metric) -> List<Size> {
  cells = read_table(table, ["a", "b", "c"])
  winners(cells, cells.map(cell => some(cell.printed.value())), metric)
}

test "each metric has its own winners, and a shared win names them all" {
  table = "method MAP MRR P@5\na 0.50 0.9 -\nb 0.499 0.91 0\nc 50% 0.2 -"
  expect winners_of(table, :average_precision(none)) == [0, 2]
  expect winners_of(table, :reciprocal_rank(none)) == [1]
  expect winners_of(table, :precision(5)) == [1]
}

test "a method with no score doesn't win" {
  cells = read_table("method MAP\na 0.9\nb 0.1", ["a", "b"])
  expect winners(cells, [none, Fraction.zero()], :average_precision(none)) == [1]
}

expect verdict([0], [0]) == :same and verdict([0, 1], [0, 1]) == :same
expect verdict([0, 1], [1, 0]) == :same and verdict([0, 0], [0]) == :same
expect verdict([0], [1]) == :changes and verdict([0, 1], [2]) == :changes
expect verdict([0, 1], [1]) == :tie_differs and verdict([1], [1, 2]) == :tie_differs
