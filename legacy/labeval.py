"""Evaluation for the retrieval experiments.

    python3 labeval.py RANKINGS ANSWERS > table.txt
"""
import sys

COLUMNS = ["P@5", "R@5", "MRR", "MAP"]


class BadLine(ValueError):
    def __init__(self, source, number, problem):
        super().__init__("%s, line %d: %s" % (source, number, problem))


def _rows(source, text, layout):
    for number, line in enumerate(text.split("\n"), 1):
        fields = line.split()
        if not fields:
            continue
        if len(fields) != len(layout.split()):
            raise BadLine(source, number, "expected " + layout)
        yield number, fields


def read_answers(text):
    """Returns {query: {doc: 1 or 0}}."""
    answers = {}
    for number, (query, _, doc, grade) in _rows("answers", text, "QUERY 0 DOCUMENT GRADE"):
        try:
            rel = int(int(grade) > 0)
        except ValueError:
            raise BadLine("answers", number, "the grade isn't a whole number")
        if answers.setdefault(query, {}).setdefault(doc, rel) != rel:
            raise BadLine("answers", number, "the document is marked both right and wrong")
    return answers


def join(rankings, answers):
    """Returns {method: {query: [(score, rel, doc)]}}, with the rows in file order."""
    joined = {}
    layout = "QUERY Q0 DOCUMENT RANK SCORE METHOD"
    for number, (query, _, doc, _, score, method) in _rows("rankings", rankings, layout):
        try:
            score = float(score)
        except ValueError:
            raise BadLine("rankings", number, "the score isn't a number")
        rel = answers.get(query, {}).get(doc, 0)
        joined.setdefault(method, {}).setdefault(query, []).append((score, rel, doc))
    return joined


def evaluate(run, answers, k=5):
    """Returns P@k, R@k, MRR and MAP for one method."""
    n = total = hits = rr = ap = 0
    for query, rows in run.items():
        if query not in answers:
            continue
        rels = [rel for _, rel, _ in sorted(rows, reverse=True)]
        n += 1
        total += sum(answers[query].values())
        hits += sum(rels[:k])
        if 1 in rels:
            rr += 1 / (rels.index(1) + 1)
        found = 0
        for rank, rel in enumerate(rels, 1):
            found += rel
            ap += rel * found / rank
    return [a / b if b else None for a, b in [(hits, n * k), (hits, total), (rr, n), (ap, total)]]


def table(rankings_text, answers_text):
    answers = read_answers(answers_text)
    rows = [["method"] + COLUMNS]
    for method, run in sorted(join(rankings_text, answers).items()):
        rows.append([method] + ["-" if x is None else "%.3f" % x for x in evaluate(run, answers)])
    return "".join("%-10s %6s %6s %6s %6s\n" % tuple(row) for row in rows)


if __name__ == "__main__":
    with open(sys.argv[1], encoding="utf-8") as a, open(sys.argv[2], encoding="utf-8") as b:
        sys.stdout.write(table(a.read(), b.read()))
