#!/usr/bin/env python3
"""The warnings leave the built program's results alone, at full size and if nobody can read them."""
import os
import pathlib
import subprocess

from programs import PROGRAM, old_table


def write_files(queries, results):
    """Two methods have RANK and SCORE swapped, and one of them misspells its documents too."""
    with open("rankings", "w") as rankings, open("answers", "w") as answers:
        for query in range(queries):
            answers.write(f"{query} 0 d{results - query % 7} 1\n")
            for rank in range(1, results + 1):
                rankings.write(f"{query} Q0 d{rank} {1 / rank} {rank} lower\n")
                rankings.write(f"{query} Q0 D{rank} {1 / rank} {rank} upper\n")

    pathlib.Path("table").write_text(old_table("rankings", "answers"))


def run_with_stderr(*args, stderr=subprocess.PIPE):
    return subprocess.run([PROGRAM, *args], check=True, stdout=subprocess.PIPE, stderr=stderr, text=True)


def check_large_backward_table_is_traced():
    write_files(queries=500, results=1000)
    run = run_with_stderr("explain", "rankings", "answers", "table")
    assert ["best-case", "skip-no-results", "keep-all", "pooled"] in [line.split() for line in run.stdout.splitlines()]
    rise = (
        "scores rise down the file in 500 of 500 queries, but a higher score ranks first; "
        "they may be distances, or RANK and SCORE may be swapped"
    )
    assert run.stderr.splitlines() == [
        f"rescore: lower's {rise}",
        f"rescore: upper's {rise}",
        "rescore: the answers list none of upper's results; the two files may spell their ids differently",
    ], run.stderr


def check_lost_warnings_change_nothing():
    write_files(queries=3, results=10)
    reader, broken_pipe = os.pipe()
    os.close(reader)
    for args in [("score", "rankings", "answers"), ("explain", "rankings", "answers", "table")]:
        usual = run_with_stderr(*args)
        assert usual.stderr and run_with_stderr(*args, stderr=broken_pipe).stdout == usual.stdout


check_large_backward_table_is_traced()
check_lost_warnings_change_nothing()
