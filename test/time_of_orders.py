#!/usr/bin/env python3
"""The order of the answers changes neither explain's report nor, by much, its time."""
import pathlib
import random
from concurrent.futures import ThreadPoolExecutor

from programs import rescore
from timing import check_about_as_fast


def write_answers(file, queries, answers):
    file.write_text("".join(f"{q} 0 d{d} 1\n" for q in queries for d in answers[q]))


def check_orders(name, scores, answers, orders):
    """Takes each query's scores and correct documents. Each order is compared with shortest first."""
    folder = pathlib.Path(name)
    folder.mkdir()
    rankings, easy, table = folder / "rankings", folder / "easy", folder / "table"
    rankings.write_text("".join(f"{q} Q0 d{d} 0 {score} m\n" for q in scores for d, score in enumerate(scores[q], 1)))
    write_answers(easy, sorted(scores, key=lambda q: len(scores[q])), answers)
    table.write_text(rescore("score", rankings, easy, "--places", "12"))
    for order, queries in orders.items():
        write_answers(folder / order, queries, answers)

    runs = {f"{name}, {order}": ["explain", rankings, folder / order, table] for order in orders}
    reports, easy_report = check_about_as_fast(runs, ["explain", rankings, easy, table])
    assert all(report == easy_report for report in reports), (reports, easy_report)


def check_million_lines():
    """One query of 100,000 results comes before 180,000 short ones."""
    scores = {0: [-(d // 40_000) for d in range(1, 100_001)]}
    answers = {0: range(2, 100_001, 2)}
    for q in range(1, 180_001):
        scores[q] = [-(d // 2) for d in range(1, 6)]
        answers[q] = [q % 2 + d for d in [1, 3, 5]]

    check_orders("one long query", scores, answers, {"first": list(scores)})


def check_drawn(name, long_count, longest):
    """Some long queries, each with its own length, ties and answers, are among 40,000 short ones."""
    rng = random.Random(name)
    lengths = [rng.randint(longest // 2, longest) for _ in range(long_count)]
    lengths += [rng.randint(1, 5) for _ in range(40_000)]
    scores, answers = {}, {}
    for q, length in enumerate(lengths):
        tie_size = rng.randint(1, length)
        scores[q] = [-(d // tie_size) for d in range(length)]
        answers[q] = rng.sample(range(1, length + 1), (length + 1) // 2)

    longest_first = sorted(scores, key=lambda q: -lengths[q])
    orders = {
        "longest first": longest_first,
        "in the middle": longest_first[20_000:] + longest_first[:20_000],
        "shuffled": rng.sample(longest_first, len(lengths)),
    }
    check_orders(name, scores, answers, orders)


# One after another, these would take over a minute.
with ThreadPoolExecutor(max_workers=2) as pool:
    checks = [
        pool.submit(check_million_lines),
        pool.submit(check_drawn, "2 long queries", long_count=2, longest=80_000),
        pool.submit(check_drawn, "6 long queries", long_count=6, longest=40_000),
    ]
    for check in checks:
        check.result()
