// Shortens a list of combinations without changing which ones it lists.

// A row has a cell of values for each switch, and stands for every choice of one value from each.
pub data Row { cells: List<List<Text>>, note: Text }

spec fn Row.lists(self, values: [Text], note: Str) -> Bool {
  @note == note and @cells.size == values.size and every at, cell in @cells { cell.has(values[at]) }
}

spec fn is_listed(rows: [Row], values: [Text], note: Str) -> Bool {
  any row in rows { row.lists(values, note) }
}

spec fn is_repeated(rows: [Row], values: [Text], note: Str) -> Bool {
  any i, first in rows {
    any j, second in rows {
      i != j and first.lists(values, note) and second.lists(values, note)
    }
  }
}

// No combination is lost, added, repeated or given another note.
spec fn is_faithful(folded: [Row], rows: [Row]) -> Bool {
  every values: List<Text>, note: Text {
    is_listed(folded, values, note) == is_listed(rows, values, note)
      and if is_repeated(folded, values, note) { is_repeated(rows, values, note) }
  }
}

// The rows of a note become one if that stands for no other combination. Otherwise they stay
// several: "a x", "a y" and "b x" can't become "a/b x/y", which would list "b y" too.
pub fn fold(rows: [Row], column_count: Size) -> List<Row> {
  claim is_faithful(result, rows)

  // Any order of the columns would be faithful, but the order decides which rows a user sees. From
  // the last to the first, rows that must stay apart are divided by their earlier columns, as the
  // full list is by its first. So the three above become "a x/y" and "b x", not "a/b x" and "a y".
  var folded = copy rows
  for column in reverse 0..column_count { folded = fold_column(folded, column) }
  folded
}

// Each row joins the first one that differs from it only in this column.
fn fold_column(rows: [Row], column: Size) -> List<Row> {
  claim is_faithful(result, rows)

  var folded = List<Row>()
  for done, row in rows {
    invariant is_faithful(folded, rows[..done])

    if folded.find_where(earlier => differ_only_in(column, earlier, row)) is some(at) {
      folded[at].cells[column].extend(row.cells[column])
    } else {
      folded.push(row)
    }
  }

  folded
}

fn differ_only_in(column: Size, a: Row, b: Row) -> Bool {
  a.cells[..column] == b.cells[..column]
    and a.cells[column + 1..] == b.cells[column + 1..]
    and a.note == b.note
}
