#!/usr/bin/env python3
"""Queries that a method didn't rank cost it next to nothing, so many methods take about as long as one."""
import pathlib
import random

from timing import check_about_as_fast

USUAL = ["P@5", "R@5", "MRR", "MAP"]
PAPERS = ["nDCG@10", "MRR@10", "MAP@100"]


def check_methods(name, runs, metrics):
    """Compares the first run with all of them. Each has its lines, less the method's name."""
    for file, count in [("one", 1), ("all", len(runs))]:
        pathlib.Path(file).write_text("".join(f"{line} m{at:02}\n" for at in range(count) for line in runs[at]))

    switches = ["--places", "12"] + [word for metric in metrics for word in ["-m", metric]]
    [all_table], one_table = check_about_as_fast(
        {f"score, {name}": ["score", "all", "answers", *switches]}, ["score", "one", "answers", *switches]
    )
    assert all_table.startswith(one_table), (all_table, one_table)
    pathlib.Path("all-table").write_text(all_table)
    pathlib.Path("one-table").write_text(one_table)
    check_about_as_fast(
        {f"explain, {name}": ["explain", "all", "answers", "all-table"]}, ["explain", "one", "answers", "one-table"]
    )


def check_whole_collection():
    """20 methods were run on 50 queries, and the answers have 500,000."""
    pathlib.Path("answers").write_text("".join(f"{q} 0 {q % 10 + 1} 1\n" for q in range(1, 500_001)))
    run = [f"{q} Q0 {d} {d} {-d}" for q in range(1, 51) for d in range(1, 11)]
    for metrics in [USUAL, PAPERS]:
        check_methods(f"a whole collection's {' '.join(metrics)}", [run] * 20, metrics)


def check_drawn(name, longest_answers=8, first_ranks=50, queries=100_000):
    """Each of 40 methods ranks queries of its own, and few queries have the same grades."""
    rng = random.Random(name)
    sizes = [longest_answers] + [rng.randint(1, 8) for _ in range(queries)]
    pathlib.Path("answers").write_text(
        "".join(f"{q} 0 d{d} {rng.randint(-20, 100)}\n" for q, size in enumerate(sizes) for d in range(size))
    )
    runs = [
        [f"{q} Q0 d{d} 0 {rng.random() - d:.2f}" for q in rng.sample(range(1, queries + 1), count) for d in range(2)]
        for count in [first_ranks] + [50] * 39
    ]
    check_methods(name, runs, USUAL + PAPERS + ["nDCG"])


check_whole_collection()
check_drawn("different queries for each method")
check_drawn("an unranked query with 100,000 answers", longest_answers=100_000)
check_drawn("one method that ranks every query", first_ranks=30_000, queries=30_000)
