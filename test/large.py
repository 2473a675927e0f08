#!/usr/bin/env python3
"""Runs the built program on an experiment of about a million lines, and on one very large tie."""
import math
import pathlib
import random

from programs import old_table, rescore


def write_experiment():
    """Each method keeps a different number of digits, so they range from many ties to few."""
    rng = random.Random(1)
    with open("rankings", "w") as rankings, open("answers", "w") as answers:
        for query in range(200):
            correct = rng.randrange(120) if query else 0
            answers.writelines(f"{query} 0 d{d} {int(d < correct)}\n" for d in range(120))
            for method in range(5):
                if rng.random() < 0.03:
                    continue
                for d in rng.choices(range(1500), k=1000):
                    score = round(rng.gauss(d < correct, 1), method)
                    rankings.write(f"{query} Q0 d{d} 0 {score} m{method}\n")


def check_old_table_is_traced():
    pathlib.Path("table").write_text(old_table("rankings", "answers"))
    report = rescore("explain", "rankings", "answers", "table")
    assert "matched by 1 of 120" in report, report
    assert report.splitlines()[3].split() == ["best-case", "skip-no-results", "keep-all", "pooled"], report


def check_shuffling_changes_nothing():
    lines = pathlib.Path("rankings").read_text().splitlines(keepends=True)
    random.Random(2).shuffle(lines)
    pathlib.Path("shuffled").write_text("".join(lines))
    before, after = (rescore("score", name, "answers", "--places", "40") for name in ["rankings", "shuffled"])
    assert before == after, (before, after)


def check_large_tie(size=20_000):
    """One correct result is equally likely at each rank, so MRR and MAP are the mean of 1/rank."""
    pathlib.Path("tied").write_text("".join(f"q Q0 d{d} 0 1 m\n" for d in range(size)))
    pathlib.Path("one").write_text("q 0 d7 1\n")
    mean = "%.10f" % (math.fsum(1 / rank for rank in range(1, size + 1)) / size)
    table = rescore("score", "tied", "one", "--places", "10")
    assert table.split()[-2:] == [mean, mean], table


write_experiment()
check_old_table_is_traced()
check_shuffling_changes_nothing()
check_large_tie()
