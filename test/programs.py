"""Runs the built program and the lab's old module, for the scripts in this folder."""
import os
import pathlib
import subprocess
import sys

PROJECT = pathlib.Path(__file__).resolve().parent.parent
PROGRAM = os.environ["PROGRAM"]


def output_of(*command, cwd=None):
    return subprocess.run(command, cwd=cwd, check=True, stdout=subprocess.PIPE, text=True).stdout


def rescore(*args, cwd=None):
    """Returns what the built program prints. It must succeed."""
    return output_of(PROGRAM, *args, cwd=cwd)


def old_table(rankings, answers):
    """Returns what the old module prints for these files."""
    return output_of(sys.executable, PROJECT / "legacy" / "labeval.py", rankings, answers)
