#!/usr/bin/env python3
"""A table of nDCG@10, MRR@10 and MAP@100 over a million lines is traced in under a minute.

The table comes from the evaluator below, to 20 places, with exponential gains for grades up to 100.
The minute is processor time, which leaves out Python's join.
"""
import decimal
import pathlib
import random
from decimal import Decimal

from timing import by_processor

decimal.getcontext().prec = 60
DISCOUNTS = [Decimal(2).ln() / Decimal(rank + 1).ln() for rank in range(1, 11)]
CONVENTIONS = ["file-order", "zero", "keep-all", "per-query", "exponential", "retrieved", "capped"]
METHODS = 2
LINES = 1_000_000


def dcg(grades):
    return sum((2**grade - 1) * discount for grade, discount in zip(grades, DISCOUNTS))


def query_scores(grades, answer_count):
    """Takes the grades of the results, best score first."""
    ranks = [Decimal(rank) for rank, grade in enumerate(grades, 1) if grade]
    if not ranks:
        return [0, 0, 0]
    return [
        dcg(grades) / dcg(sorted(grades, reverse=True)),
        1 / ranks[0] if ranks[0] <= 10 else 0,
        sum(found / rank for found, rank in enumerate(ranks, 1) if rank <= 100) / Decimal(min(answer_count, 100)),
    ]


def write_files(queries):
    rng = random.Random(queries)
    results = LINES // METHODS // queries
    scores = [[] for _ in range(METHODS)]
    with open("rankings", "w") as rankings, open("answers", "w") as answers:
        for query in range(queries):
            grades = {d: rng.randint(1, 100) for d in range(rng.randint(1, 150))}
            answers.writelines(f"{query} 0 d{d} {grade}\n" for d, grade in grades.items())
            for method in range(METHODS):
                documents = rng.choices(range(2 * results), k=results)
                saved = [(d, round(rng.gauss(d in grades, 1), method)) for d in documents]
                rankings.writelines(f"{query} Q0 d{d} 0 {score} m{method}\n" for d, score in saved)
                saved.sort(key=lambda line: -line[1])
                scores[method].append(query_scores([grades.get(d, 0) for d, _ in saved], len(grades)))

    rows = ["method nDCG@10 MRR@10 MAP@100"]
    for method, by_query in enumerate(scores):
        rows.append(f"m{method} " + " ".join(f"{sum(column) / queries:.20f}" for column in zip(*by_query)))
    pathlib.Path("table").write_text("\n".join(rows))


for queries in [250, 5_000]:
    write_files(queries)
    seconds, report = by_processor("explain", "rankings", "answers", "table")
    print(f"{queries} queries: {seconds:.1f} s")

    # No query is empty, so all four conventions for those match.
    assert "matched by 4 of 1440" in report and report.splitlines()[3].split() == CONVENTIONS, report
    assert seconds < 60
