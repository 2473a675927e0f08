"""Times the built program, and compares how long its runs take."""
import resource
import time

from programs import rescore

MAX_SLOWDOWN = 3
TRIES = 3


def by_clock(*args):
    """Returns the seconds that a run takes, Python's join included, and what it prints."""
    return measure(time.monotonic, args)


def by_processor(*args):
    """The same in processor time, which a busy machine hardly changes, but which leaves out Python's join."""
    return measure(seconds_used, args)


def seconds_used():
    usage = resource.getrusage(resource.RUSAGE_CHILDREN)
    return usage.ru_utime + usage.ru_stime


def measure(read_seconds, args):
    start = read_seconds()
    output = rescore(*args)
    return read_seconds() - start, output


def check_about_as_fast(runs, easy_args):
    """Takes each run's arguments by its name, and returns what those runs print and what the easy one does.

    A busy machine can slow just one run, so one that seems too slow gets several tries.
    """
    outputs = {}
    for _ in range(TRIES):
        easy_seconds, easy_output = by_clock(*easy_args)
        for name in [name for name in runs if name not in outputs]:
            seconds, output = by_clock(*runs[name])
            print(f"{name}: {seconds:.1f} s against {easy_seconds:.1f} s", flush=True)
            if seconds <= MAX_SLOWDOWN * easy_seconds:
                outputs[name] = output

        if len(outputs) == len(runs):
            return [outputs[name] for name in runs], easy_output

    raise AssertionError(f"too slow: {[name for name in runs if name not in outputs]}")
