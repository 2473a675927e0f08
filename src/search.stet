// Tries every combination of conventions against a published table.
import parallel
import ./conventions { Averaging, Conventions, Duplicates, Empty, Formula, Scope, Ties }
import ./discounts { Discounts }
import ./experiment { Experiment }
import ./fraction { Fraction }
import ./metric { Metric, scope_of }
import ./printed { gap }
import ./published { Cell }
import ./ranking { Ranking, arrange_all }
import ./scoring { Tally, average, empty_rankings, score, tallies_of }

// What one combination gives for each of the table's cells, in their order.
pub data Trial { conventions: Conventions, scores: List<Fraction?> }

// Each of the trial's scores is the one that `score` gives for its cell.
pub spec fn has_true_scores(trial: Trial, experiment: Experiment, cells: [Cell]) -> Bool {
  trial.scores.size == cells.size and every at, cell in cells {
    cell.method < experiment.methods.size
      and score(experiment, cell.method, cell.metric, trial.conventions) returns _
      and trial.scores[at] == score(experiment, cell.method, cell.metric, trial.conventions)
  }
}

// There's a score, and it's within half a step of the cell's last printed digit.
pub spec fn rounds_to(cell: Cell, found: Fraction?) -> Bool {
  found is some(value) and 2 * gap(cell.printed, value) <= value.bottom.value()
}

pub spec fn reproduces_cell(conventions: Conventions, experiment: Experiment, cell: Cell) -> Bool {
  cell.method < experiment.methods.size
    and score(experiment, cell.method, cell.metric, conventions) returns _
    and rounds_to(cell, score(experiment, cell.method, cell.metric, conventions))
}

pub spec fn reproduces_table(
  conventions: Conventions,
  experiment: Experiment,
  cells: [Cell],
) -> Bool {
  every cell in cells { reproduces_cell(conventions, experiment, cell) }
}

pub spec fn has_tried(trials: [Trial], conventions: Conventions) -> Bool {
  any trial in trials { trial.conventions == conventions }
}

pub spec fn reports_ndcg(cells: [Cell]) -> Bool {
  any cell in cells { cell.metric is :ndcg(_) }
}

spec fn reports_map_at_k(cells: [Cell]) -> Bool {
  any cell in cells { cell.metric is :average_precision(some(_)) }
}

// A switch stays corrected unless the table reports a metric that it's for.
pub spec fn should_try(formula: Formula, cells: [Cell]) -> Bool {
  (reports_ndcg(cells) or (formula.gain == :linear and formula.ideal == :judged))
    and (reports_map_at_k(cells) or formula.divisor == :all_correct)
}

pub fn table_scope(cells: [Cell]) -> Scope {
  claim result.has_ndcg == reports_ndcg(cells) and result.has_map_at_k == reports_map_at_k(cells)

  scope_of(cells.map(cell => cell.metric))
}

// If a combination reproduces the table, so does the one with its untried switches corrected.
pub proof fn untried_switches_hide_no_match(
  conventions: Conventions,
  experiment: Experiment,
  cells: [Cell],
) {
  spec scope = Scope { has_ndcg: reports_ndcg(cells), has_map_at_k: reports_map_at_k(cells) }
  spec tried = Conventions { ..conventions, formula: conventions.formula.within(scope) }
  claim should_try(tried.formula, cells)
  claim reproduces_table(tried, experiment, cells)
    == reproduces_table(conventions, experiment, cells)
}

pub fn try_all(experiment: Experiment, cells: [Cell]) -> List<Trial> {
  require cells.all(cell => cell.method < experiment.methods.size)
  claim every conventions: Conventions {
    has_tried(result, conventions) == should_try(conventions.formula, cells)
  }

  claim every trial in result { has_true_scores(trial, experiment, cells) }
  claim result.all_distinct(trial => trial.conventions)

  formulas = table_scope(cells).formulas()
  columns = columns_for(experiment, cells, formulas)
  var trials = List<Trial>()
  for i, ties in Ties.all {
    for j, duplicates in Duplicates.all {
      invariant every c: Conventions {
        has_tried(trials, c)
          == (formulas.has(c.formula)
            and (Int(c.ties) < i or (c.ties == ties and Int(c.duplicates) < j)))
      }

      trials.append(try_ordering(experiment, cells, columns, formulas, ties, duplicates))
    }
  }

  trials
}

// What every method's score for a metric shares. `answer_tallies` are those of `empty_rankings`,
// under each formula.
data Column { discounts: Discounts, answer_tallies: List<List<Tally>> }

spec fn Column.is_for(self, experiment: Experiment, metric: Metric, formulas: [Formula]) -> Bool {
  metric.discounts_for(experiment) returns _
    and @discounts == metric.discounts_for(experiment)
    and empty_rankings(experiment) returns _
    and are_tallies_of(@answer_tallies, empty_rankings(experiment), metric, formulas, @discounts)
}

spec fn are_columns_for(
  columns: Map<Metric, Column>,
  experiment: Experiment,
  cells: [Cell],
  formulas: [Formula],
) -> Bool {
  every cell in cells {
    columns.get(cell.metric) is some(column) and column.is_for(experiment, cell.metric, formulas)
  }
}

fn columns_for(experiment: Experiment, cells: [Cell], formulas: [Formula]) -> Map<Metric, Column> {
  claim are_columns_for(result, experiment, cells, formulas)

  rankings = empty_rankings(experiment)
  var columns = Map<Metric, Column>()
  for cell in cells {
    if columns.has(cell.metric) { continue }
    discounts = cell.metric.discounts_for(experiment)
    answer_tallies = tallies_by_formula(rankings, cell.metric, formulas, discounts)
    columns[cell.metric] = Column { discounts, answer_tallies }
  }

  columns
}

// Sorting and measuring take the time, so the combinations that agree on those share that work.
fn try_ordering(
  experiment: Experiment,
  cells: [Cell],
  columns: Map<Metric, Column>,
  formulas: [Formula],
  ties: Ties,
  duplicates: Duplicates,
) -> List<Trial> {
  require cells.all(cell => cell.method < experiment.methods.size)
  proved require are_columns_for(columns, experiment, cells, formulas)
  proved require formulas.all_distinct(formula => formula)
  claim every c: Conventions {
    has_tried(result, c)
      == (c.ties == ties and c.duplicates == duplicates and formulas.has(c.formula))
  }

  claim every trial in result { has_true_scores(trial, experiment, cells) }
  claim result.all_distinct(trial => trial.conventions)

  rankings = experiment.methods.map(method => arrange_all(method.queries, ties, duplicates))
  tallies = parallel.filled_by(cells.size, at => {
    cell = cells[at]
    tallies_by_formula(rankings[cell.method], cell.metric, formulas, columns[cell.metric].discounts)
  })

  var trials = List<Trial>()
  for i, empty in Empty.all {
    for j, averaging in Averaging.all {
      for k, formula in formulas {
        invariant every trial in trials { has_true_scores(trial, experiment, cells) }
        invariant every c: Conventions {
          has_tried(trials, c)
            == (c.ties == ties
              and c.duplicates == duplicates
              and formulas.has(c.formula)
              and (Int(c.empty) < i
                or (c.empty == empty
                  and (Int(c.averaging) < j
                    or (c.averaging == averaging and formulas[..k].has(c.formula))))))
        }

        invariant trials.all_distinct(trial => trial.conventions)

        conventions = Conventions { ties, empty, duplicates, averaging, formula }
        scores = List.filled_by(cells.size, at => {
          metric = cells[at].metric
          own = metric.own_part(formula)
          average(tallies[at][k], columns[metric].answer_tallies[k], metric, own, empty, averaging)
        })

        trials.push(Trial { conventions, scores })
      }
    }
  }

  trials
}

spec fn are_tallies_of(
  tallies: [List<Tally>],
  rankings: [Ranking],
  metric: Metric,
  formulas: [Formula],
  discounts: Discounts,
) -> Bool {
  tallies.size == formulas.size and every at, formula in formulas {
    tallies_of(rankings, metric, metric.own_part(formula), discounts) returns _
      and tallies[at] == tallies_of(rankings, metric, metric.own_part(formula), discounts)
  }
}

// The formulas that are alike for this metric share their work.
fn tallies_by_formula(
  rankings: [Ranking],
  metric: Metric,
  formulas: [Formula],
  discounts: Discounts,
) -> List<List<Tally>> {
  claim are_tallies_of(result, rankings, metric, formulas, discounts)

  var found = List<List<Tally>>()
  for at, formula in formulas {
    own = metric.own_part(formula)
    alike = formulas[..at].find_where(earlier => metric.own_part(earlier) == own)
    found.push(
      if alike is some(earlier) {
        found[earlier]
      } else {
        tallies_of(rankings, metric, own, discounts)
      }
    )
  }

  found
}

pub fn is_reproduced(cell: Cell, found: Fraction?) -> Bool {
  claim result == rounds_to(cell, found)

  found is some(value) and cell.printed.fit(value) != :misses
}

pub spec fn missed_positions(trial: Trial, cells: [Cell]) -> [Int] {
  require trial.scores.size == cells.size

  range_list(0, cells.size).filter(at => not rounds_to(cells[at], trial.scores[at]))
}

// Returns the positions of the cells that this trial doesn't reproduce.
pub fn Trial.misses(self, cells: [Cell]) -> List<Int> {
  require @scores.size == cells.size
  claim result == missed_positions(self, cells)
  claim result.is_empty() == every at, cell in cells { rounds_to(cell, @scores[at]) }

  var missed = List<Int>()
  for at, cell in cells {
    if not is_reproduced(cell, @scores[at]) { missed.push(at) }
  }

  missed
}

pub fn matching(trials: [Trial], cells: [Cell]) -> List<Trial> {
  require trials.all(trial => trial.scores.size == cells.size)
  claim if trials.all_distinct(trial => trial.conventions) {
    result.all_distinct(trial => trial.conventions)
  }

  claim every trial in result { trials.has(trial) }
  claim every trial in trials {
    result.has(trial) == every at, cell in cells { rounds_to(cell, trial.scores[at]) }
  }

  trials.filter(trial => trial.misses(cells).is_empty())
}
