#!/usr/bin/env python3
"""Each command in README.md's examples succeeds, and prints the lines that are shown after it."""
from programs import PROJECT, rescore

examples = (PROJECT / "README.md").read_text().split("## The files")[0].replace("\\\n", "")
shown = [line[4:] for line in examples.splitlines() if line.startswith("    ")]
assert shown[0].startswith("stet build")
for line in shown[1:]:
    if line.startswith("tmp/rescore "):
        printed = rescore(*line.split()[1:], cwd=PROJECT)
    else:
        assert line in printed.splitlines(), (line, printed)
