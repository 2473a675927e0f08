"""The Python side of lab.stet. It only reshapes what the lab's old module returns."""
import labeval
from stet import BadLine, Joined, JoinedMethod, JoinedQuery, Row


def joined_query(position, marks, saved):
    rows = [Row(document, score, bool(mark), document in marks) for score, mark, document in saved]
    return JoinedQuery(position, rows)


def joined_method(name, run, marks_by_query, positions):
    ranked = sorted((query for query in run if query in marks_by_query), key=positions.get)
    queries = [joined_query(positions[query], marks_by_query[query], run[query]) for query in ranked]
    return JoinedMethod(name, queries)


def join(rankings: str, answers: str) -> Joined:
    try:
        marks_by_query = labeval.read_answers(answers)
        runs = labeval.join(rankings, marks_by_query)
    except labeval.BadLine as error:
        raise BadLine(str(error))

    positions = {query: at for at, query in enumerate(marks_by_query)}
    methods = [joined_method(name, runs[name], marks_by_query, positions) for name in sorted(runs)]
    answer_counts = [sum(marks.values()) for marks in marks_by_query.values()]
    unjudged = {query for run in runs.values() for query in run if query not in marks_by_query}
    return Joined(methods, list(marks_by_query), answer_counts, sorted(unjudged))


def old_table(rankings: str, answers: str) -> str:
    return labeval.table(rankings, answers)
