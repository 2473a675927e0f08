#!/bin/sh
# The example's published table is what the lab's old module prints.
set -e
project=$(dirname "$0")/..
python3 "$project/legacy/labeval.py" "$project/example/rankings.txt" "$project/example/answers.txt" > table.txt
cmp table.txt "$project/example/published.txt"
