#!/usr/bin/env python3
"""The order of the answers changes neither explain's report nor, by much, its time."""
import pathlib

from timing import check_about_as_fast, output_of


def write_answers(file, queries, answers):
    pathlib.Path(file).write_text("".join(f"{q} 0 d{d} 1\n" for q in queries for d in answers[q]))


def check_orders(name, scores, answers, orders):
    """Takes each query's scores and correct documents. Each order is compared with shortest first."""
    pathlib.Path("rankings").write_text(
        "".join(f"{q} Q0 d{d} 0 {score} m\n" for q in scores for d, score in enumerate(scores[q], 1))
    )
    write_answers("easy", sorted(scores, key=lambda q: len(scores[q])), answers)
    pathlib.Path("table").write_text(output_of("score", "rankings", "easy", "--places", "12"))
    for order, queries in orders.items():
        write_answers("answers", queries, answers)
        reports = check_about_as_fast(
            f"{name}, {order}", ["explain", "rankings", "answers", "table"], ["explain", "rankings", "easy", "table"]
        )
        assert reports[0] == reports[1], reports


def check_one_long_query():
    scores = {0: [-(d // 40_000) for d in range(1, 100_001)]}
    answers = {0: range(2, 100_001, 2)}
    for q in range(1, 180_001):
        scores[q] = [-(d // 2) for d in range(1, 6)]
        answers[q] = [q % 2 + d for d in [1, 3, 5]]
    check_orders("one long query", scores, answers, {"first": list(scores)})


check_one_long_query()
