// Which methods win a metric, and whether that changes.
import ./fraction { Fraction }
import ./metric { Metric }
import ./published { Cell }

pub data Entry { method: Size, score: Fraction }

spec fn is_unbeaten(entry: Entry, entries: [Entry]) -> Bool {
  every other in entries {
    other.score.top.value() * entry.score.bottom.value()
      <= entry.score.top.value() * other.score.bottom.value()
  }
}

fn leaders(entries: [Entry]) -> List<Entry> {
  claim every entry in result { entries.has(entry) }
  claim every entry in entries { result.has(entry) == is_unbeaten(entry, entries) }

  entries.filter(entry => entries.all(other => other.score.compare(entry.score) <= 0))
}

// `scores` has one for each cell. Only the methods that the table reports for this metric compete,
// so that the winners under different conventions come from the same field.
pub fn winners(cells: [Cell], scores: [Fraction?], metric: Metric) -> List<Size> {
  var entries = List<Entry>()
  for at, cell in cells {
    if cell.metric == metric and scores[at] is some(score) {
      entries.push(Entry { method: cell.method, score })
    }
  }

  leaders(entries).map(entry => entry.method)
}

pub table Verdict | text: Str {
  same            | "same"
  tie_differs     | "the tie differs"
  changes         | "changes"
}

// A win that becomes shared, or stops being shared, is less than a change of winner.
pub fn verdict(before: [Size], after: [Size]) -> Verdict {
  if before == after { return :same }
  if before.any(method => after.has(method)) { :tie_differs } else { :changes }
}
