#!/usr/bin/env python3
"""However the example's files are laid out, the old module and rescore both read them the same.

This runs the old module as the lab did, on files, since opening them is part of how it reads.
"""
import pathlib
import random

from programs import PROJECT, old_table, rescore

FILES = ["rankings.txt", "answers.txt", "published.txt"]
LINE_ENDS = ["\n", "\r\n", "\r", "\r\r\n", "\n\n"]
GAPS = [" ", "\t", "  \t "]


def laid_out(text, rng):
    """A file may mix line endings, as one that was joined from several does."""
    ends = rng.sample(LINE_ENDS, rng.randint(1, 2))
    margins = ["", ""] + GAPS
    lines = [
        rng.choice(margins) + rng.choice(GAPS).join(line.split()) + rng.choice(margins) + rng.choice(ends)
        for line in text.splitlines()
    ]
    return "".join(lines) if rng.random() < 0.5 else "".join(lines).rstrip()


example = {name: (PROJECT / "example" / name).read_text() for name in FILES}
report = rescore("explain", *(PROJECT / "example" / name for name in FILES))
for seed in range(30):
    print("seed", seed, flush=True)
    rng = random.Random(seed)
    for name, text in example.items():
        pathlib.Path(name).write_bytes(laid_out(text, rng).encode())

    assert old_table(*FILES[:2]) == example["published.txt"]
    assert rescore("explain", *FILES) == report
