#!/usr/bin/env python3
"""Queries that a method didn't rank cost it next to nothing, so many methods take about as long as one."""
import pathlib

from timing import check_about_as_fast

USUAL = ["P@5", "R@5", "MRR", "MAP"]
PAPERS = ["nDCG@10", "MRR@10", "MAP@100"]


def check_methods(name, runs, metrics):
    """Compares the first run with all of them. Each has its lines, less the method's name."""
    for file, count in [("one", 1), ("all", len(runs))]:
        pathlib.Path(file).write_text("".join(f"{line} m{at:02}\n" for at in range(count) for line in runs[at]))

    switches = ["--places", "12"] + [word for metric in metrics for word in ["-m", metric]]
    tables = check_about_as_fast(
        f"score, {name}", ["score", "all", "answers", *switches], ["score", "one", "answers", *switches]
    )
    assert tables[0].startswith(tables[1]), tables
    pathlib.Path("all-table").write_text(tables[0])
    pathlib.Path("one-table").write_text(tables[1])
    check_about_as_fast(
        f"explain, {name}", ["explain", "all", "answers", "all-table"], ["explain", "one", "answers", "one-table"]
    )


def check_whole_collection():
    """20 methods were run on 50 queries, and the answers have 500,000."""
    pathlib.Path("answers").write_text("".join(f"{q} 0 {q % 10 + 1} 1\n" for q in range(1, 500_001)))
    run = [f"{q} Q0 {d} {d} {-d}" for q in range(1, 51) for d in range(1, 11)]
    for metrics in [USUAL, PAPERS]:
        check_methods(f"a whole collection's {' '.join(metrics)}", [run] * 20, metrics)


check_whole_collection()
