"""Compares how long two runs of the built program take."""
import os
import pathlib
import subprocess
import time

MAX_SLOWDOWN = 3
TRIES = 3


def output_of(*args):
    return subprocess.run([os.environ["PROGRAM"], *args], check=True, stdout=subprocess.PIPE, text=True).stdout


def timed(args):
    """This goes by the clock, since the program's processor time leaves out its Python process."""
    start = time.monotonic()
    output = output_of(*args)
    return time.monotonic() - start, output


def check_about_as_fast(name, args, easy_args):
    """Returns what both runs print. A busy machine can slow just one of them, so there are several tries."""
    for _ in range(TRIES):
        easy_seconds, easy_output = timed(easy_args)
        seconds, output = timed(args)
        print(f"{name}: {seconds:.1f} s against {easy_seconds:.1f} s", flush=True)
        if seconds <= MAX_SLOWDOWN * easy_seconds:
            return output, easy_output

    raise AssertionError(f"{name} is too slow")


def write_answers(file, queries, answers):
    pathlib.Path(file).write_text("".join(f"{q} 0 d{d} 1\n" for q in queries for d in answers[q]))


def check_orders(name, scores, answers, orders):
    """Takes each query's scores and correct documents. Each order is compared with shortest first."""
    pathlib.Path("rankings").write_text(
        "".join(f"{q} Q0 d{d} 0 {score} m\n" for q in scores for d, score in enumerate(scores[q], 1))
    )
    write_answers("easy", sorted(scores, key=lambda q: len(scores[q])), answers)
    pathlib.Path("table").write_text(output_of("score", "rankings", "easy", "--places", "12"))
    for order, queries in orders.items():
        write_answers("answers", queries, answers)
        reports = check_about_as_fast(
            f"{name}, {order}", ["explain", "rankings", "answers", "table"], ["explain", "rankings", "easy", "table"]
        )
        assert reports[0] == reports[1], reports
