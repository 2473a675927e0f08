#!/usr/bin/env python3
"""Over a million lines, explain takes about as long with its one long query first in the answers as last."""
from timing import check_orders

scores = {0: [-(d // 40_000) for d in range(1, 100_001)]}
answers = {0: range(2, 100_001, 2)}
for q in range(1, 180_001):
    scores[q] = [-(d // 2) for d in range(1, 6)]
    answers[q] = [q % 2 + d for d in [1, 3, 5]]

check_orders("one long query", scores, answers, {"first": list(scores)})
