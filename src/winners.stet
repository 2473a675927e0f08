// Which methods win a metric, and whether that changes.
import ./fraction { Fraction }
import ./metric { Metric }
import ./published { Cell }

pub data Entry { method: Size, score: Fraction }

spec fn is_at_most(a: Fraction, b: Fraction) -> Bool {
  a.top.value() * b.bottom.value() <= b.top.value() * a.bottom.value()
}

spec fn is_unbeaten(entry: Entry, entries: [Entry]) -> Bool {
  every other in entries { is_at_most(other.score, entry.score) }
}

proof fn some_entry_is_unbeaten(entries: [Entry]) {
  claim entries.is_empty() or any entry in entries { is_unbeaten(entry, entries) }

  if entries.size > 0 { some_entry_is_unbeaten(entries[..entries.size - 1]) }
}

fn leaders(entries: [Entry]) -> List<Entry> {
  claim every entry in result { entries.has(entry) }
  claim every entry in entries { result.has(entry) == is_unbeaten(entry, entries) }
  claim result.is_empty() == entries.is_empty()

  proof some_entry_is_unbeaten(entries)
  entries.filter(entry => entries.all(other => other.score.compare(entry.score) <= 0))
}

// The method has a score in this metric's column, and no other score there is higher.
pub spec fn wins(method: Int, cells: [Cell], scores: [Fraction?], metric: Metric) -> Bool {
  scores.size == cells.size and any at, cell in cells {
    cell.method == method
      and cell.metric == metric
      and scores[at] is some(score)
      and every other_at, other in cells {
        if other.metric == metric and scores[other_at] is some(rival) { is_at_most(rival, score) }
      }
  }
}

// `scores` has one for each cell. Only the methods that the table reports for this metric compete,
// so that the winners under different conventions come from the same field.
pub fn winners(cells: [Cell], scores: [Fraction?], metric: Metric) -> List<Size> {
  require scores.size == cells.size
  claim every method: Size { result.has(method) == wins(method, cells, scores, metric) }

  // Someone wins, unless nobody has a score.
  claim result.is_empty() == every at, cell in cells { cell.metric != metric or scores[at] is none }

  leaders(entries_for(cells, scores, metric)).map(entry => entry.method)
}

fn entries_for(cells: [Cell], scores: [Fraction?], metric: Metric) -> List<Entry> {
  require scores.size == cells.size
  claim every entry in result {
    any at, cell in cells {
      cell.method == entry.method and cell.metric == metric and scores[at] == entry.score
    }
  }

  claim every at, cell in cells {
    if cell.metric == metric and scores[at] is some(score) {
      result.has(Entry { method: cell.method, score })
    }
  }

  var entries = List<Entry>()
  for at, cell in cells {
    if cell.metric == metric and scores[at] is some(score) {
      entries.push(Entry { method: cell.method, score })
    }
  }

  entries
}

pub type Verdict = same | tie_differs | changes

// A win that becomes shared, or stops being shared, is less than a change of winner.
pub fn verdict(before: [Size], after: [Size]) -> Verdict {
  spec are_same = every method: Size { before.has(method) == after.has(method) }
  claim (result == :same) == are_same
  claim (result == :changes) == (not are_same and every method in before { not after.has(method) })

  if Set.of(before) == Set.of(after) { return :same }
  if before.any(method => after.has(method)) { :tie_differs } else { :changes }
}
