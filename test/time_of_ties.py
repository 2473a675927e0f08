#!/usr/bin/env python3
"""A query of 100,000 results is quick to score, whatever its ties and correct answers are.

Each is compared with a plain query by processor time, so a slow or busy machine matters little.
That leaves out Python's join.
"""
import itertools
import math
import pathlib

from timing import by_processor

RESULTS = 100_000
MAX_SLOWDOWN = 20


def seconds_to_score(score_of, correct):
    pathlib.Path("rankings").write_text("".join(f"q Q0 d{d} 0 {score_of(d)} m\n" for d in range(RESULTS)))
    pathlib.Path("answers").write_text("".join(f"q 0 d{d} 1\n" for d in correct))
    seconds, _ = by_processor("score", "rankings", "answers")
    return seconds


# The score of the result at each position, and then which positions are correct.
TIES = {
    "no ties": lambda d: -d,
    "ties of 5": lambda d: -(d // 5),
    "ties of every size": lambda d: -math.isqrt(d),
    "200 scores and then a tie": lambda d: max(200 - d, 0),
    "one tie": lambda d: 0,
}
CORRECT = {f"1 in {step:,} correct": range(step - 1, RESULTS, step) for step in [10_000, 100, 2]}

plain = seconds_to_score(TIES["no ties"], [7])
too_slow = []
for ties, correct in itertools.product(TIES, CORRECT):
    slowdown = seconds_to_score(TIES[ties], CORRECT[correct]) / plain
    print(f"{ties}, {correct}: {slowdown:.1f} times as long")
    if slowdown > MAX_SLOWDOWN:
        too_slow.append((ties, correct))

assert not too_slow, too_slow
