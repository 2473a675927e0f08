fn outcome(text: Str) -> Text {
  cells = read_table(text, ["old", "new"]) catch e { return e.message }
  cells.map(cell => "{cell.method} {cell.metric.label()} {cell.printed.text()}").join(", ")
}

test "each score keeps its method, its metric and its digits" {
  expect outcome("\nSystem  p@10\tMAP\r\nnew .50 31.0%\r\n\r\n  old - 0.2")
    == "1 P@10 0.50, 1 MAP 31.0%, 0 MAP 0.2"
}

test "a table that can't be understood is refused" {
  expect outcome(each("", "method MAP", "method MAP\nold -")) == "table: there are no scores"
  expect outcome("method,MAP") == "table, line 1: expected a header like: method P@5 MAP"
  expect outcome("method DCG")
    == "table, line 1: DCG isn't P@k, R@k, MRR, MRR@k, MAP, MAP@k, nDCG or nDCG@k"
  expect outcome("method MAP map") == "table, line 1: map already has a column"
  expect outcome("method MAP\n\nnwe 1") == "table, line 3: the rankings have no method named nwe"
  expect outcome("method MAP\nold 1\nold 1") == "table, line 3: old already has a row"
  expect outcome(each("method MAP\nold", "P@5 MAP\nold 1 1"))
    == "table, line 2: expected a method and 1 score"
  expect outcome("method MAP\nold 0.3*") == "table, line 2: 0.3* isn't a score like 0.35 or 35%"
}
