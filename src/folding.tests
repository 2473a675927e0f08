import random

// Folds rows of two columns such as "a x", which may have a note, as in "a x: half".
fn folded_lines(lines: [Str]) -> List<Text> {
  rows = lines.map(line => {
    (values, note) = line.cut(':')
    Row { cells: values.words().map(value => [value]), note: note else "" }
  })

  fold(rows, 2).map(row => row.cells.map(cell => cell.join("/")).join(" ") + row.note)
}

test "rows that make every choice of their values become one" {
  expect folded_lines(["a x", "a y", "b x", "b y"]) == ["a/b x/y"]
  expect folded_lines(["a x"]) == ["a x"]
  expect folded_lines([]).is_empty()
}

test "rows stay apart if one row would list another combination" {
  expect folded_lines(["a x", "b y"]) == ["a x", "b y"]
  expect folded_lines(["a x", "b x", "b y", "c x"]) == ["a/c x", "b x/y"]
}

test "rows with different notes stay apart, in the order of their first combinations" {
  expect folded_lines(["a x: half", "a y", "b x: half", "b y", "c x: other"])
    == ["a/b x half", "a/b y", "c x other"]
}

// Lists every choice of one value from each cell, with the last cell changing fastest.
fn choices(cells: [List<Text>]) -> List<List<Text>> {
  first = cells.first() else return [[]]
  first.flat_map(value => choices(cells[1..]).map(rest => [value] + rest))
}

fn Row.unfolded(self) -> List<(List<Text>, Text)> { choices(@cells).map(values => (values, @note)) }

// Says whether one row could stand for just the combinations of these.
fn fit_one_row(rows: [Row]) -> Bool {
  cells = List.filled_by(3, column => Set.of(rows.flat_map(row => row.cells[column])).keys())
  choices(cells).size == rows.sum(row => row.unfolded().size)
}

// A few blocks of combinations are laid over each other, so some notes fit one row and some don't.
fn draw_list(edit rng: random.Rng) -> List<(List<Text>, Text)> {
  var notes = Map<List<Text>, Text>()
  for _ in 0..rng.below(6) {
    note = "!".repeat(rng.below(3))
    cells = List.filled_by(3, _ => List.filled_by(3, _ => "{rng.below(4)}"))
    for values in choices(cells) { notes[values] = note }
  }

  notes.map((values, note) => (values, note)).sorted()
}

test "folded rows keep each combination once and in order, and can't be folded further" (
  seed: u64,
) {
  var rng = random.new(seed)
  listed = draw_list(edit rng)
  rows = fold(listed.map(((values, note)) => Row { cells: values.map(value => [value]), note }), 3)
  expect rows.flat_map(row => row.unfolded()).sorted() == listed
  expect rows.map(row => row.unfolded()[0]).is_sorted()
  for row in rows {
    expect row.cells.all(cell => cell.is_sorted())
    alike = rows.filter(other => other.note == row.note)
    expect alike.size == 1 or not fit_one_row(alike)
    expect alike.all(other => other == row or not fit_one_row([row, other]))
  }
}
