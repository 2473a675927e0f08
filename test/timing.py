"""Times the built program, and compares how long its runs take."""
import pathlib
import resource
import time

from programs import rescore

MAX_SLOWDOWN = 3
TRIES = 3


def by_clock(*args):
    """Returns the seconds that a run takes, Python's join included, and what it prints."""
    return measure(time.monotonic, args)


def by_processor(*args):
    """The same in processor time, which a busy machine hardly changes, but which leaves out Python's join."""
    return measure(seconds_used, args)


def seconds_used():
    usage = resource.getrusage(resource.RUSAGE_CHILDREN)
    return usage.ru_utime + usage.ru_stime


def measure(read_seconds, args):
    start = read_seconds()
    output = rescore(*args)
    return read_seconds() - start, output


def check_about_as_fast(name, args, easy_args):
    """Returns what both runs print. A busy machine can slow just one of them, so there are several tries."""
    for _ in range(TRIES):
        easy_seconds, easy_output = by_clock(*easy_args)
        seconds, output = by_clock(*args)
        print(f"{name}: {seconds:.1f} s against {easy_seconds:.1f} s", flush=True)
        if seconds <= MAX_SLOWDOWN * easy_seconds:
            return output, easy_output

    raise AssertionError(f"{name} is too slow")


def write_answers(file, queries, answers):
    pathlib.Path(file).write_text("".join(f"{q} 0 d{d} 1\n" for q in queries for d in answers[q]))


def check_orders(name, scores, answers, orders):
    """Takes each query's scores and correct documents. Each order is compared with shortest first."""
    pathlib.Path("rankings").write_text(
        "".join(f"{q} Q0 d{d} 0 {score} m\n" for q in scores for d, score in enumerate(scores[q], 1))
    )
    write_answers("easy", sorted(scores, key=lambda q: len(scores[q])), answers)
    pathlib.Path("table").write_text(rescore("score", "rankings", "easy", "--places", "12"))
    for order, queries in orders.items():
        write_answers("answers", queries, answers)
        reports = check_about_as_fast(
            f"{name}, {order}", ["explain", "rankings", "answers", "table"], ["explain", "rankings", "easy", "table"]
        )
        assert reports[0] == reports[1], reports
