// Reads a published results table: a header of metrics, and then a row for each method.
import ./experiment { BadInput }
import ./metric { Metric, metric_names }
import ./printed { Printed }

// One reported score. `method` is a position in the experiment's methods.
pub data Cell { method: Size, metric: Metric, printed: Printed }

// Returns the cells a row at a time. A "-" isn't a reported score, so it has no cell.
pub fn read_table(text: Str, method_names: [Text]) -> List<Cell> {
  var columns = List<Metric>(), seen_methods = Set<Int>(), cells = List<Cell>()
  for index, line in text.lines() {
    words = line.words().list()
    name = words.first() else continue
    if columns.is_empty() {
      columns = read_header(words[1..], index)
      continue
    }

    method = method_names.find_where(known => known == name)
      else fail bad_line(index, "the rankings have no method named {name}")
    if not seen_methods.add(method) { fail bad_line(index, "{name} already has a row") }
    if words.size - 1 != columns.size {
      fail bad_line(index, "expected a method and {columns.size.with_noun("score", "scores")}")
    }

    for column, word in words[1..] {
      if word == "-" { continue }
      printed =
        Printed.read(word) else fail bad_line(index, "{word} isn't a score like 0.35 or 35%")
      metric = columns[column]
      if metric.places_problem(printed.style.places) is some(problem) {
        fail bad_line(index, problem)
      }

      cells.push(Cell { method, metric, printed })
    }
  }

  // Every combination would reproduce an empty table.
  if cells.is_empty() { fail BadInput { message: "table: there are no scores" } }
  cells
}

fn read_header(names: [Str], index: Int) -> List<Metric> {
  if names.is_empty() {
    fail bad_line(index, "expected a header like: method P@5 MAP")
  }

  var columns = List<Metric>()
  for name in names {
    metric = Metric.read(name) else fail bad_line(index, "{name} isn't {metric_names}")
    if columns.has(metric) { fail bad_line(index, "{name} already has a column") }
    columns.push(metric)
  }

  columns
}

fn bad_line(index: Int, problem: Str) -> BadInput {
  BadInput { message: "table, line {index + 1}: {problem}" }
}
