import ./helpers { query_of }

fn earns(metric: Metric, hits: Str, top: Int, bottom: Int) -> Bool {
  credit = metric.credit(
    ranking.arrange(query_of(3, hits), :average, :keep_best),
    Formula {},
    Discounts(0),
  )
  credit.earned.compare(Fraction(top, bottom)) == 0
}

test "a ranking with no ties gets the textbook scores" {
  hits = "a5 B4 c3 D2 e1"
  expect earns(:precision(1), hits, 0, 1) and earns(:precision(3), hits, 1, 1)
  expect earns(:recall(4), hits, 2, 1) and earns(:recall(100), hits, 2, 1)
  expect earns(:reciprocal_rank(none), hits, 1, 2)
  expect earns(:average_precision(none), hits, 1, 1)
}

// The two correct results are at ranks 2 and 3, 2 and 4, or 3 and 4.
test "a tie gets the mean of its orders" {
  hits = "a2 B1 c1 D1"
  expect earns(:precision(2), hits, 2, 3)
  expect earns(:reciprocal_rank(none), hits, 4, 9)
  expect earns(:average_precision(none), hits, 1, 1)
}

test "a cutoff leaves out the ranks below it, even inside a tie" {
  hits = "a2 B1 c1 D1"
  expect earns(:reciprocal_rank(1), hits, 0, 1) and earns(:average_precision(1), hits, 0, 1)
  expect earns(:reciprocal_rank(2), hits, 1, 3) and earns(:average_precision(2), hits, 1, 3)
  expect earns(:reciprocal_rank(3), hits, 4, 9) and earns(:average_precision(3), hits, 2, 3)
}

test "precision is out of its cutoff, however few results there are" {
  short = ranking.arrange(query_of(3, "A1"), :average, :keep_best)
  expect Metric.precision(10).credit(short, Formula {}, Discounts(0)).possible == nat(10)
  expect Metric.recall(10).credit(short, Formula {}, Discounts(0)).possible == nat(3)
  expect Metric.average_precision(none).credit(short, Formula {}, Discounts(0)).possible == nat(3)
}

test "a metric's name reads back" (metric: Metric) {
  expect Metric.read(metric.label()) == metric
  expect Metric.read(metric.label().lower_ascii()) == metric
}

expect Metric.read(
  each("", "P", "P@", "P@0", "R@-1", "P@99999999999999999999", "MRR@0", "MAP@", "DCG", "nDCG@0")
) is none
