#!/usr/bin/env python3
"""A query of 100,000 results takes about as long to score with ties as without.

It compares the processor time of two runs, so a slow or busy machine makes no difference.
"""
import os
import pathlib
import resource
import subprocess

RESULTS = 100_000
MAX_SLOWDOWN = 15


def seconds_used():
    usage = resource.getrusage(resource.RUSAGE_CHILDREN)
    return usage.ru_utime + usage.ru_stime


def seconds_to_score(score_of, correct):
    pathlib.Path("rankings").write_text("".join(f"q Q0 d{d} 0 {score_of(d)} m\n" for d in range(RESULTS)))
    pathlib.Path("answers").write_text("".join(f"q 0 d{d} 1\n" for d in correct))
    before = seconds_used()
    subprocess.run([os.environ["PROGRAM"], "score", "rankings", "answers"], check=True, stdout=subprocess.DEVNULL)
    return seconds_used() - before


untied = seconds_to_score(lambda d: -d, [7])

# A recommender scores a few items, and gives the rest of its catalog 0.
tied = seconds_to_score(lambda d: max(200 - d, 0), range(500, RESULTS, 10_000))
assert tied <= MAX_SLOWDOWN * untied, f"{tied:.2f} s with ties, and {untied:.2f} s without"
