// Shortens a list of combinations without changing which ones it lists.

// A row has a cell of values for each switch, and stands for every choice of one value from each.
pub data Row { cells: List<List<Text>>, note: Text }

// The rows of a note become one if that stands for no other combination. Otherwise they stay
// several: "a x", "a y" and "b x" can't become "a/b x/y", which would list "b y" too.
pub fn fold(rows: [Row], column_count: Size) -> List<Row> {
  var folded = copy rows
  for column in reverse 0..column_count { folded = fold_column(folded, column) }
  folded
}

// Each row joins the first one that differs from it only in this column.
fn fold_column(rows: [Row], column: Size) -> List<Row> {
  var folded = List<Row>()
  for row in rows {
    if folded.find_where(earlier => differ_only_in(column, earlier, row)) is some(at) {
      folded[at].cells[column].extend(row.cells[column])
    } else {
      folded.push(row)
    }
  }

  folded
}

fn differ_only_in(column: Size, a: Row, b: Row) -> Bool {
  a.cells[..column] == b.cells[..column]
    and a.cells[column + 1..] == b.cells[column + 1..]
    and a.note == b.note
}
