"""The Python side of lab.stet. It only reshapes what the lab's old module returns."""
import labeval
from stet import BadLine, Joined, JoinedMethod, JoinedQuery, Row


def joined_query(position, marks, saved):
    rows = [Row(document, score, bool(mark), document in marks) for score, mark, document in saved]
    return JoinedQuery(position, rows)


def joined_method(name, run, judged, positions):
    ranked = sorted((query for query in run if query in judged), key=positions.get)
    return JoinedMethod(name, [joined_query(positions[query], judged[query], run[query]) for query in ranked])


def join(rankings: str, answers: str) -> Joined:
    try:
        judged = labeval.read_answers(answers)
        runs = labeval.join(rankings, judged)
    except labeval.BadLine as error:
        raise BadLine(str(error))

    positions = {query: at for at, query in enumerate(judged)}
    methods = [joined_method(name, runs[name], judged, positions) for name in sorted(runs)]
    answer_counts = [sum(marks.values()) for marks in judged.values()]
    unjudged = {query for run in runs.values() for query in run if query not in judged}
    return Joined(methods, list(judged), answer_counts, sorted(unjudged))


def old_table(rankings: str, answers: str) -> str:
    return labeval.table(rankings, answers)
