// Reads a list that --brief printed as a user would, and compares it with the full one.

// Each switch's values, in README.md's order.
table values_of(switch: Str) -> Str {
  "ties"       => "average/file-order/document-id/best-case/worst-case"
  "empty"      => "zero/skip-no-results/skip-no-answers/skip-both"
  "duplicates" => "keep-best/keep-last/keep-all"
  "averaging"  => "per-query/pooled"
  "gain"       => "linear/exponential/binary"
  "ideal"      => "judged/retrieved"
  "divisor"    => "all-correct/capped"
  else         => panic("there's no such switch")
}

data Line { cells: List<Text>, note: Text }

fn read_lines(list: Str, column_count: Size) -> List<Line> {
  list.lines()[1..].map(line => {
    words: List<Text> = line.words().map(word => "{word}")
    Line { cells: words[..column_count], note: words[column_count..].join(" ") }
  })
}

fn Line.includes(self, combination: Line) -> Bool {
  for at, cell in @cells {
    if cell != "any" and not cell.split('/').has(combination.cells[at]) { return false }
  }

  true
}

fn Line.combination_count(self, switches: [Str]) -> Int {
  var count = 1
  for at, cell in @cells {
    count *= if cell == "any" {
      values_of(switches[at]).split('/').count()
    } else {
      cell.split('/').count()
    }
  }

  count
}

// Each cell gives the values that its switch has in these combinations.
fn one_line_for(combinations: [Line], switches: [Str], note: Str) -> Line {
  cells: List<Text> = List.filled_by(switches.size, at => {
    all = values_of(switches[at])
    used = all.split('/').filter(value => combinations.any(line => line.cells[at] == value))
    if used.join("/") == all { "any" } else { used.join("/") }
  })

  Line { cells, note }
}

pub fn check_folded_list(brief: Str, full: Str) {
  switches = full.lines()[0].words().list()
  expect brief.lines()[0].words().list() == switches

  combinations = read_lines(full, switches.size)
  folded = read_lines(brief, switches.size)
  expect combinations.all(combination => folded.count(line => line.includes(combination)) == 1)
  expect folded
    .filter_map(line => combinations.find_where(other => line.includes(other)))
    .is_sorted()
  for line in folded {
    alike = combinations.filter(other => other.note == line.note)
    included = alike.filter(other => line.includes(other))
    expect line == one_line_for(included, switches, line.note)
    expect line.combination_count(switches) == included.size

    // A note takes several rows only if one would say too much.
    is_exact = one_line_for(alike, switches, line.note).combination_count(switches) == alike.size
    expect (included == alike) == is_exact
  }
}
