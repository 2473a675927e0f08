#!/usr/bin/env python3
"""The order of the answers changes neither explain's report nor, by much, its time."""
import random

from timing import check_orders


def check_drawn(name, long_count, longest):
    """Some long queries, each with its own length, ties and answers, are among 40,000 short ones."""
    rng = random.Random(name)
    lengths = [rng.randint(longest // 2, longest) for _ in range(long_count)]
    lengths += [rng.randint(1, 5) for _ in range(40_000)]
    scores, answers = {}, {}
    for q, length in enumerate(lengths):
        tie_size = rng.randint(1, length)
        scores[q] = [-(d // tie_size) for d in range(length)]
        answers[q] = rng.sample(range(1, length + 1), (length + 1) // 2)

    longest_first = sorted(scores, key=lambda q: -lengths[q])
    orders = {
        "longest first": longest_first,
        "in the middle": longest_first[20_000:] + longest_first[:20_000],
        "shuffled": rng.sample(longest_first, len(lengths)),
    }
    check_orders(name, scores, answers, orders)


check_drawn("2 long queries", long_count=2, longest=80_000)
check_drawn("6 long queries", long_count=6, longest=40_000)
