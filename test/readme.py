#!/usr/bin/env python3
"""Each command in README.md's examples succeeds, and prints the lines that are shown after it.

Every line that's indented by four spaces is taken for a command or for its output.
"""
from programs import PROJECT, rescore

examples = (PROJECT / "README.md").read_text().replace("\\\n", "")
shown = [line[4:] for line in examples.splitlines() if line.startswith("    ")]
assert shown[0].startswith("stet build")
for line in shown[1:]:
    if line.startswith("tmp/rescore "):
        printed = rescore(*line.split()[1:], cwd=PROJECT)
    else:
        assert line in printed.splitlines(), (line, printed)
