#!/usr/bin/env python3
"""The example's published table is what the lab's old module prints."""
from programs import PROJECT, old_table

example = PROJECT / "example"
table = old_table(example / "rankings.txt", example / "answers.txt")
assert table.encode() == (example / "published.txt").read_bytes(), table
