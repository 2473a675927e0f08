// A slow, plain scorer, written from README.md's words. It lists every order of a query's hits.
import ./conventions { Conventions, Duplicates, Ties }
import ./experiment { Hit, Query }
import ./metric { Metric }

pub const max_hits = 12

// Scores are counted in parts of this, which keeps them whole. Every number up to `max_hits`
// divides 27,720, and a score is divided by a rank, by its orders, and by what's possible.
const one = 27_720 * 27_720 * 27_720

fn kept_copies(hits: [Hit], duplicates: Duplicates) -> List<Hit> {
  var kept = List<Hit>()
  for i, hit in hits {
    var is_beaten = false
    for j, other in hits {
      if other.document != hit.document { continue }
      is_beaten = is_beaten or match duplicates {
        :keep_best => other.level > hit.level or (other.level == hit.level and j < i)
        :keep_last => j > i
        :keep_all => false
      }
    }

    if not is_beaten { kept.push(hit) }
  }

  kept
}

// Whether a may come before b. `was_earlier` says that it was saved before b.
fn may_precede(a: Hit, b: Hit, was_earlier: Bool, ties: Ties) -> Bool {
  if a.level != b.level { return a.level > b.level }
  match ties {
    :average => true
    :file_order => was_earlier
    :document_id => a.document >= b.document
    :best_case => a.is_correct() or not b.is_correct()
    :worst_case => b.is_correct() or not a.is_correct()
  }
}

// Each order says which of its places hold a correct result. Those that look alike are listed once,
// which leaves the mean as it was, since each comes about in the same number of ways.
fn orders(hits: [Hit], ties: Ties) -> List<List<Bool>> {
  if hits.is_empty() { return [[]] }
  var found = List<List<Bool>>()
  for i, first in hits {
    if found.any(order => order[0] == first.is_correct()) { continue }
    var rest = List<Hit>(), may_lead = true
    for j, other in hits {
      if j == i { continue }
      rest.push(other)
      may_lead = may_lead and may_precede(first, other, i < j, ties)
    }

    if not may_lead { continue }
    for tail in orders(rest, ties) { found.push([first.is_correct()] + tail) }
  }

  found
}

fn earned_by(order: [Bool], metric: Metric) -> Int {
  var earned = 0, found = 0
  for i, is_correct in order {
    if not is_correct { continue }
    found += 1
    earned += match metric {
      :precision(k) | :recall(k) => if i < k { one } else { 0 }
      :reciprocal_rank => if found == 1 { one / (i + 1) } else { 0 }
      :reciprocal_rank_at(k) => if found == 1 and i < k { one / (i + 1) } else { 0 }
      :average_precision => one * found / (i + 1)
      :average_precision_at(k) => if i < k { one * found / (i + 1) } else { 0 }
    }
  }

  earned
}

// Returns the score's numerator and denominator, which is 0 if there's no score.
pub fn model_score(queries: [Query], metric: Metric, conventions: Conventions) -> (Int, Int) {
  var top = 0, bottom = 0
  for query in queries {
    if query.hits.is_empty() and conventions.empty is :skip_no_results | :skip_both { continue }
    if query.answer_grades.size == 0 and conventions.empty is :skip_no_answers | :skip_both {
      continue
    }

    each_order = orders(kept_copies(query.hits, conventions.duplicates), conventions.ties)
    earned = each_order.sum(order => earned_by(order, metric)) / each_order.size
    possible: Int = match metric {
      :precision(k) => k
      :reciprocal_rank | :reciprocal_rank_at(_) => 1
      :average_precision_at(k)
        if conventions.formula.divisor == :capped and k < query.answer_grades.size => k
      :recall(_) | :average_precision | :average_precision_at(_) => query.answer_grades.size
    }

    if conventions.averaging == :pooled {
      top += earned
      bottom += one * possible
    } else {
      if earned > 0 { top += earned / possible }
      bottom += one
    }
  }

  (top, bottom)
}
