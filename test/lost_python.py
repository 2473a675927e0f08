#!/usr/bin/env python3
"""The built program's exit code says when it has no Python to call."""
import os
import pathlib
import shutil
import signal
import subprocess

from programs import PROGRAM, PROJECT

RANKINGS = PROJECT / "example" / "rankings.txt"
ANSWERS = PROJECT / "example" / "answers.txt"


def check_missing_folder():
    alone = shutil.copy(PROGRAM, pathlib.Path.cwd() / "rescore")
    run = subprocess.run([alone, "score", RANKINGS, ANSWERS], capture_output=True, text=True)
    assert (run.returncode, run.stdout) == (2, "") and "rescore.foreign" in run.stderr, run


def check_lost_process():
    """The rankings come through a pipe, which holds the program between starting Python and calling it."""
    os.mkfifo("pipe")
    program = subprocess.Popen([PROGRAM, "score", "pipe", ANSWERS], stdout=subprocess.PIPE, text=True)
    with open("pipe", "w") as pipe:
        threads = pathlib.Path(f"/proc/{program.pid}/task").iterdir()
        [child] = [pid for thread in threads for pid in (thread / "children").read_text().split()]
        os.kill(int(child), signal.SIGKILL)
        pipe.write(RANKINGS.read_text())

    output, _ = program.communicate(timeout=60)
    assert (program.returncode, output) == (101, ""), (program.returncode, output)


check_missing_folder()
check_lost_process()
