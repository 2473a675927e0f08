// What the explain command finds. report.stet puts it in words.
import ./conventions { Conventions, Scope, corrected, is_quirk_of }
import ./experiment { Experiment }
import ./fraction { Fraction }
import ./metric { Metric }
import ./printed { gap }
import ./published { Cell }
import ./search {
  Trial, has_tried, has_true_scores, matching, missed_positions, reproduces_cell, reproduces_table,
  should_try, table_scope, try_all,
}
import ./winners { verdict, winners, wins }

pub type Explanation {
  pub readonly experiment: read Experiment,
  pub readonly cells: [Cell],
  pub readonly trials: List<Trial>,
  pub readonly matches: List<Trial>,
}
  claim every conventions: Conventions {
    has_tried(@trials, conventions) == should_try(conventions.formula, @cells)
  }
  claim every trial in @trials { has_true_scores(trial, @experiment, @cells) }
  claim every trial in @matches { @trials.has(trial) }

  // Every combination of the table's switches that reproduces it is a match, once, and no other is.
  claim @matches.all_distinct(trial => trial.conventions)
  claim every conventions: Conventions {
    has_tried(@matches, conventions)
      == (should_try(conventions.formula, @cells)
        and reproduces_table(conventions, @experiment, @cells))
  }

pub fn Explanation.new(experiment: Experiment, cells: [Cell]) -> Explanation {
  claim result.experiment == experiment and result.cells == cells

  trials = try_all(experiment, cells)
  matches = matching(trials, cells)
  Explanation { experiment, cells, trials, matches }
}

pub fn Explanation.is_reproduced(self) -> Bool {
  claim result
    == any conventions: Conventions { reproduces_table(conventions, @experiment, @cells) }

  prove every conventions: Conventions {
    if reproduces_table(conventions, @experiment, @cells) { not @matches.is_empty() }
  } by {
    search.untried_switches_hide_no_match(conventions, @experiment, @cells)
  }

  not @matches.is_empty()
}

// Returns the trials that miss the fewest scores.
pub fn Explanation.closest(self) -> List<Trial> {
  claim not result.is_empty()
  claim every trial in result { @trials.has(trial) }
  claim every trial in @trials {
    result.has(trial) == every other in @trials {
      missed_positions(trial, @cells).size <= missed_positions(other, @cells).size
    }
  }

  fewest = @trials.map(trial => trial.misses(@cells).size).min() else panic("there are trials")
  @trials.filter(trial => trial.misses(@cells).size == fewest)
}

// `winners` and `wins` take optional scores, since a computed one may be missing. This gives a
// printed score that type, and its claim says that the published winners go by the printed digits.
fn published_score(cell: Cell) -> Fraction? {
  claim result is some(value) and gap(cell.printed, value) == 0

  cell.printed.value()
}

pub fn Explanation.published_winners(self, metric: Metric) -> List<Size> {
  claim every method: Size {
    result.has(method) == wins(method, @cells, @cells.map(cell => published_score(cell)), metric)
  }

  winners(@cells, @cells.map(cell => published_score(cell)), metric)
}

spec fn Explanation.wins_under(
  self,
  conventions: Conventions,
  metric: Metric,
  method: Int,
) -> Bool {
  any trial in @trials {
    trial.conventions == conventions and wins(method, @cells, trial.scores, metric)
  }
}

pub fn Explanation.winners_under(self, conventions: Conventions, metric: Metric) -> List<Size> {
  claim every method: Size {
    result.has(method) == @wins_under(conventions, metric, method)
  }

  winners(@cells, @scores_under(conventions), metric)
}

spec fn Explanation.has_new_winners(self, metric: Metric) -> Bool {
  any method: Size {
    wins(method, @cells, @cells.map(cell => published_score(cell)), metric)
      != @wins_under(corrected, metric, method)
  }
}

pub fn Explanation.is_rounding_only(self, metric: Metric) -> Bool {
  claim result
    == (@has_new_winners(metric) and every cell in @cells {
      if cell.metric == metric { reproduces_cell(corrected, @experiment, cell) }
    })

  // A table that needs no quirk is never left to suggest that one picked its winner.
  claim if reproduces_table(corrected, @experiment, @cells) and @has_new_winners(metric) { result }

  if verdict(@published_winners(metric), @winners_under(corrected, metric)) == :same {
    return false
  }

  scores = @scores_under(corrected)
  for at, cell in @cells {
    if cell.metric == metric and not search.is_reproduced(cell, scores[at]) { return false }
  }

  true
}

pub data Blame { quirk: Conventions, metric: Metric }

// Takes each quirk that a match has, with the other conventions corrected, and says where that
// alone gives other winners.
pub fn Explanation.blames(self) -> List<Blame> {
  claim every blame: Blame {
    result.has(blame)
      == ((any trial in @matches { is_quirk_of(blame.quirk, trial.conventions) })
        and @changes_winners(blame))
  }

  suspects(@matched_quirks(), @metrics()).filter(blame => @is_to_blame(blame))
}

fn Explanation.matched_quirks(self) -> List<Conventions> {
  claim every quirk: Conventions {
    result.has(quirk) == any trial in @matches { is_quirk_of(quirk, trial.conventions) }
  }

  Set.of(@matches.flat_map(trial => trial.conventions.quirks())).keys()
}

fn suspects(quirks: [Conventions], metrics: [Metric]) -> List<Blame> {
  claim every blame: Blame {
    result.has(blame) == (quirks.has(blame.quirk) and metrics.has(blame.metric))
  }

  quirks.flat_map(quirk => metrics.map(metric => Blame { quirk, metric }))
}

spec fn Explanation.changes_winners(self, blame: Blame) -> Bool {
  any method: Size {
    @wins_under(blame.quirk, blame.metric, method) != @wins_under(corrected, blame.metric, method)
  }
}

fn Explanation.is_to_blame(self, blame: Blame) -> Bool {
  claim result == @changes_winners(blame)

  verdict(@winners_under(blame.quirk, blame.metric), @winners_under(corrected, blame.metric))
    != :same
}

pub fn Explanation.scores_under(self, conventions: Conventions) -> [Fraction?] {
  trial = @trials.first_where(trial => trial.conventions == conventions)
    else panic("every combination was tried")
  trial.scores
}

pub fn Explanation.metrics(self) -> List<Metric> {
  claim every metric: Metric {
    result.has(metric) == any cell in @cells { cell.metric == metric }
  }

  Set.of(@cells.map(cell => cell.metric)).keys()
}

pub fn Explanation.scope(self) -> Scope { table_scope(@cells) }
