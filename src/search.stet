// Tries every combination of conventions against a published table.
import ./conventions { Averaging, Conventions, Duplicates, Empty, Ties }
import ./experiment { Method }
import ./fraction { Fraction }
import ./published { Cell }
import ./ranking { arrange_all }
import ./scoring { average }

// What one combination gives for each of the table's cells, in their order.
pub data Trial { conventions: Conventions, scores: List<Fraction?> }

// Sorting and measuring take the time, so the combinations that agree on those share that work.
pub fn try_all(methods: [Method], cells: [Cell]) -> List<Trial> {
  var trials = List<Trial>()
  for ties in Ties.all {
    for duplicates in Duplicates.all {
      rankings = methods.map(method => arrange_all(method.queries, ties, duplicates))
      credits = cells.map(cell => rankings[cell.method].map(ranked => cell.metric.credit(ranked)))
      for empty in Empty.all {
        for averaging in Averaging.all {
          trials.push(Trial {
            conventions: Conventions { ties, empty, duplicates, averaging },
            scores: credits.map(of_cell => average(of_cell, empty, averaging)),
          })
        }
      }
    }
  }

  trials
}

pub fn is_reproduced(cell: Cell, score: Fraction?) -> Bool {
  score is some(value) and cell.printed.fit(value) != :misses
}

// Returns the positions of the cells that this trial doesn't reproduce.
pub fn Trial.misses(self, cells: [Cell]) -> List<Int> {
  var missed = List<Int>()
  for at, cell in cells {
    if not is_reproduced(cell, @scores[at]) { missed.push(at) }
  }

  missed
}

pub fn matching(trials: [Trial], cells: [Cell]) -> List<Trial> {
  trials.filter(trial => trial.misses(cells).is_empty())
}
