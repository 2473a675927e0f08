"""Compares how long two runs of the built program take."""
import os
import subprocess
import time

MAX_SLOWDOWN = 3
TRIES = 3


def output_of(*args):
    return subprocess.run([os.environ["PROGRAM"], *args], check=True, stdout=subprocess.PIPE, text=True).stdout


def timed(args):
    """This goes by the clock, since the program's processor time leaves out its Python process."""
    start = time.monotonic()
    output = output_of(*args)
    return time.monotonic() - start, output


def check_about_as_fast(name, args, easy_args):
    """Returns what both runs print. A busy machine can slow just one of them, so there are several tries."""
    for _ in range(TRIES):
        easy_seconds, easy_output = timed(easy_args)
        seconds, output = timed(args)
        print(f"{name}: {seconds:.1f} s against {easy_seconds:.1f} s", flush=True)
        if seconds <= MAX_SLOWDOWN * easy_seconds:
            return output, easy_output

    raise AssertionError(f"{name} is too slow")
