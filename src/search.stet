// Tries every combination of conventions against a published table.
import ./conventions { Averaging, Conventions, Duplicates, Empty, Ties }
import ./experiment { Method }
import ./fraction { Fraction }
import ./printed { gap }
import ./published { Cell }
import ./ranking { arrange_all }
import ./scoring { average, score, tallies_of }

// What one combination gives for each of the table's cells, in their order.
pub data Trial { conventions: Conventions, scores: List<Fraction?> }

// Each of the trial's scores is the one that `score` gives for its cell.
pub spec fn has_true_scores(trial: Trial, methods: [Method], cells: [Cell]) -> Bool {
  trial.scores.size == cells.size and every at, cell in cells {
    cell.method < methods.size
      and score(methods[cell.method].queries, cell.metric, trial.conventions) returns _
      and trial.scores[at] == score(methods[cell.method].queries, cell.metric, trial.conventions)
  }
}

// There's a score, and it's within half a step of the cell's last printed digit.
pub spec fn rounds_to(cell: Cell, found: Fraction?) -> Bool {
  found is some(value) and 2 * gap(cell.printed, value) <= value.bottom.value()
}

pub spec fn reproduces_table(conventions: Conventions, methods: [Method], cells: [Cell]) -> Bool {
  every cell in cells {
    cell.method < methods.size
      and score(methods[cell.method].queries, cell.metric, conventions) returns _
      and rounds_to(cell, score(methods[cell.method].queries, cell.metric, conventions))
  }
}

pub spec fn has_tried(trials: [Trial], conventions: Conventions) -> Bool {
  any trial in trials { trial.conventions == conventions }
}

pub fn try_all(methods: [Method], cells: [Cell]) -> List<Trial> {
  require cells.all(cell => cell.method < methods.size)
  claim every conventions: Conventions { has_tried(result, conventions) }
  claim every trial in result { has_true_scores(trial, methods, cells) }
  claim result.all_distinct(trial => trial.conventions)

  var trials = List<Trial>()
  for i, ties in Ties.all {
    for j, duplicates in Duplicates.all {
      invariant every c: Conventions {
        has_tried(trials, c) == (Int(c.ties) < i or (c.ties == ties and Int(c.duplicates) < j))
      }

      trials.append(try_ordering(methods, cells, ties, duplicates))
    }
  }

  trials
}

// Sorting and measuring take the time, so the combinations that agree on those share that work.
fn try_ordering(
  methods: [Method],
  cells: [Cell],
  ties: Ties,
  duplicates: Duplicates,
) -> List<Trial> {
  require cells.all(cell => cell.method < methods.size)
  claim every c: Conventions {
    has_tried(result, c) == (c.ties == ties and c.duplicates == duplicates)
  }

  claim every trial in result { has_true_scores(trial, methods, cells) }
  claim result.all_distinct(trial => trial.conventions)

  rankings = methods.map(method => arrange_all(method.queries, ties, duplicates))
  tallies = cells.map(cell => tallies_of(rankings[cell.method], cell.metric))
  var trials = List<Trial>()
  for i, empty in Empty.all {
    for j, averaging in Averaging.all {
      invariant every trial in trials { has_true_scores(trial, methods, cells) }
      invariant every c: Conventions {
        has_tried(trials, c)
          == (c.ties == ties
            and c.duplicates == duplicates
            and (Int(c.empty) < i or (c.empty == empty and Int(c.averaging) < j)))
      }

      invariant trials.all_distinct(trial => trial.conventions)

      trials.push(Trial {
        conventions: Conventions { ties, empty, duplicates, averaging },
        scores: tallies.map(of_cell => average(of_cell, empty, averaging)),
      })
    }
  }

  trials
}

pub fn is_reproduced(cell: Cell, found: Fraction?) -> Bool {
  claim result == rounds_to(cell, found)

  found is some(value) and cell.printed.fit(value) != :misses
}

pub spec fn missed_positions(trial: Trial, cells: [Cell]) -> [Int] {
  require trial.scores.size == cells.size

  range_list(0, cells.size).filter(at => not rounds_to(cells[at], trial.scores[at]))
}

// Returns the positions of the cells that this trial doesn't reproduce.
pub fn Trial.misses(self, cells: [Cell]) -> List<Int> {
  require @scores.size == cells.size
  claim result == missed_positions(self, cells)
  claim result.is_empty() == every at, cell in cells { rounds_to(cell, @scores[at]) }

  var missed = List<Int>()
  for at, cell in cells {
    if not is_reproduced(cell, @scores[at]) { missed.push(at) }
  }

  missed
}

pub fn matching(trials: [Trial], cells: [Cell]) -> List<Trial> {
  require trials.all(trial => trial.scores.size == cells.size)
  claim if trials.all_distinct(trial => trial.conventions) {
    result.all_distinct(trial => trial.conventions)
  }

  claim every trial in result { trials.has(trial) }
  claim every trial in trials {
    result.has(trial) == every at, cell in cells { rounds_to(cell, trial.scores[at]) }
  }

  trials.filter(trial => trial.misses(cells).is_empty())
}
