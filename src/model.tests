// A slow, plain scorer, written from README.md's words. It lists every order of a query's hits.
import big { Nat }
import ./conventions { Conventions, Duplicates, Gain, Ties }
import ./experiment { Grade, Hit, Query }
import ./fraction { Fraction, nat, quotient }
import ./metric { Metric }

pub const max_hits = 12

// Scores are counted in parts of this, which keeps them whole. Every number up to `max_hits`
// divides 27,720, and a score is divided by a rank, by its orders, and by what's possible.
const one = 27_720 * 27_720 * 27_720

fn kept_copies(hits: [Hit], duplicates: Duplicates) -> List<Hit> {
  var kept = List<Hit>()
  for i, hit in hits {
    var is_beaten = false
    for j, other in hits {
      if other.document != hit.document { continue }
      is_beaten = is_beaten or match duplicates {
        :keep_best => other.level > hit.level or (other.level == hit.level and j < i)
        :keep_last => j > i
        :keep_all => false
      }
    }

    if not is_beaten { kept.push(hit) }
  }

  kept
}

// Whether a may come before b. `was_earlier` says that it was saved before b.
fn may_precede(a: Hit, b: Hit, was_earlier: Bool, ties: Ties) -> Bool {
  if a.level != b.level { return a.level > b.level }
  match ties {
    :average => true
    :file_order => was_earlier
    :document_id => a.document >= b.document
    :best_case => a.grade >= b.grade
    :worst_case => a.grade <= b.grade
  }
}

// Each order gives the grade at each of its places. Those that look alike are listed once,
// which leaves the mean as it was, since each comes about in the same number of ways.
fn orders(hits: [Hit], ties: Ties) -> List<List<Grade>> {
  if hits.is_empty() { return [[]] }
  var found = List<List<Grade>>()
  for i, first in hits {
    if found.any(order => order[0] == first.grade) { continue }
    var rest = List<Hit>(), may_lead = true
    for j, other in hits {
      if j == i { continue }
      rest.push(other)
      may_lead = may_lead and may_precede(first, other, i < j, ties)
    }

    if not may_lead { continue }
    for tail in orders(rest, ties) { found.push([first.grade] + tail) }
  }

  found
}

fn earned_by(order: [Grade], metric: Metric) -> Int {
  var earned = 0, found = 0
  for i, grade in order {
    if grade == 0 { continue }
    found += 1
    earned += match metric {
      :precision(k) | :recall(k) => if i < k { one } else { 0 }
      :reciprocal_rank(none) => if found == 1 { one / (i + 1) } else { 0 }
      :reciprocal_rank(some(k)) => if found == 1 and i < k { one / (i + 1) } else { 0 }
      :average_precision(none) => one * found / (i + 1)
      :average_precision(some(k)) => if i < k { one * found / (i + 1) } else { 0 }
      :ndcg(_) => panic("nDCG has its own model")
    }
  }

  earned
}

fn is_left_out(query: Query, conventions: Conventions) -> Bool {
  (query.hits.is_empty() and conventions.empty is :skip_no_results | :skip_both)
    or (query.answer_grades.is_empty() and conventions.empty is :skip_no_answers | :skip_both)
}

// Returns the score's numerator and denominator, which is 0 if there's no score. An nDCG is cut to
// 15 places, so that they fit.
pub fn model_score(queries: [Query], metric: Metric, conventions: Conventions) -> (Int, Int) {
  if metric is :ndcg(cutoff) {
    digits = model_ndcg(queries, cutoff else Int.max_value(), conventions) else return (0, 0)
    leading = quotient(digits, nat(10).pow(15)).to_u64() else panic("a score is small")
    return (Int(leading), 1_000_000_000_000_000)
  }

  var top = 0, bottom = 0
  for query in queries {
    if is_left_out(query, conventions) { continue }
    right_or_wrong = query.hits.map(hit => Hit { ..hit, grade: min(hit.grade, 1) })
    each_order = orders(kept_copies(right_or_wrong, conventions.duplicates), conventions.ties)
    earned = each_order.sum(order => earned_by(order, metric)) / each_order.size
    possible: Int = match metric {
      :precision(k) => k
      :reciprocal_rank(_) => 1
      :average_precision(some(k))
        if conventions.formula.divisor == :capped and k < query.answer_grades.size => k
      :recall(_) | :average_precision(_) => query.answer_grades.size
      :ndcg(_) => panic("nDCG has its own model")
    }

    if conventions.averaging == :pooled {
      top += earned
      bottom += one * possible
    } else {
      if earned > 0 { top += earned / possible }
      bottom += one
    }
  }

  (top, bottom)
}

// 10^50 / log2(rank + 1) for ranks 1 to `max_hits`, from Python's decimal module.
const discounts: List<Text> = [
  "100000000000000000000000000000000000000000000000000",
  "63092975357145743709952711434276085429958564013188",
  "50000000000000000000000000000000000000000000000000",
  "43067655807339305067010656876396563206979193207976",
  "38685280723454158687024613846782087646514185945710",
  "35620718710802217651417707800129052929775716277281",
  "33333333333333333333333333333333333333333333333333",
  "31546487678572871854976355717138042714979282006594",
  "30102999566398119521373889472449302676818988146211",
  "28906482631788785926621100770026356619129461598570",
  "27894294565112984319104408103788560310479433759647",
  "27023815442731974129410800345064229439864420231368",
]

fn worth(grade: Grade, gain: Gain) -> Int {
  match gain {
    :linear => grade
    :exponential => Int(2).pow(grade) - 1
    :binary => min(grade, 1)
  }
}

fn discounted(gains: [Int], k: Int) -> Nat {
  var sum = nat(0)
  for i, gain in gains.first_items(k) {
    sum = sum.add(nat(gain).mul(Nat.parse_decimal(discounts[i]) else panic("it's a number")))
  }

  sum
}

// Returns the nDCG of the top k times 10^30, to the nearest whole number.
pub fn model_ndcg(queries: [Query], k: Int, conventions: Conventions) -> Nat? {
  gain = conventions.formula.gain
  var top = Fraction.zero(), bottom = nat(0)
  for query in queries {
    if is_left_out(query, conventions) { continue }
    kept = kept_copies(query.hits, conventions.duplicates)
    each_order = orders(kept, conventions.ties)
    gains = List.filled_by(kept.size, i => each_order.sum(order => worth(order[i], gain)))
    earned = Fraction { top: discounted(gains, k), bottom: nat(each_order.size) }
    ideal = if conventions.formula.ideal == :judged { query.answer_grades } else { each_order[0] }
    possible = discounted(ideal.map(grade => worth(grade, gain)).sorted().reversed(), k)
    if conventions.averaging == :pooled {
      top = top.plus(earned)
      bottom = bottom.add(possible)
    } else {
      if not possible.is_zero() {
        top = top.plus(earned.times(Fraction { top: nat(1), bottom: possible }))
      }

      bottom = bottom.add(nat(1))
    }
  }

  if bottom.is_zero() { return none }
  quotient(quotient(top.top.mul(nat(10).pow(31)), top.bottom.mul(bottom)).add(nat(5)), nat(10))
}
