#!/usr/bin/env python3
"""Each command in README.md's examples succeeds, and prints the lines that are shown after it."""
import os
import pathlib
import subprocess

PROJECT = pathlib.Path(__file__).resolve().parent.parent

examples = (PROJECT / "README.md").read_text().split("## The files")[0].replace("\\\n", "")
shown = [line[4:] for line in examples.splitlines() if line.startswith("    ")]
assert shown[0].startswith("stet build")
for line in shown[1:]:
    if line.startswith("tmp/rescore "):
        command = [os.environ["PROGRAM"], *line.split()[1:]]
        printed = subprocess.run(command, cwd=PROJECT, check=True, stdout=subprocess.PIPE, text=True).stdout
    else:
        assert line in printed.splitlines(), (line, printed)
