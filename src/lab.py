"""The Python side of lab.stet. It only reshapes what the lab's old module returns."""
import labeval
from stet import BadLine, Joined, JoinedMethod, JoinedQuery, Row


def joined_query(query, marks, run):
    rows = [
        Row(document, score, bool(mark), document in marks)
        for score, mark, document in run.get(query, [])
    ]
    return JoinedQuery(query, sum(marks.values()), rows)


def join(rankings: str, answers: str) -> Joined:
    try:
        judged = labeval.read_answers(answers)
        runs = labeval.join(rankings, judged)
    except labeval.BadLine as error:
        raise BadLine(str(error))

    methods = [
        JoinedMethod(name, [joined_query(query, marks, runs[name]) for query, marks in judged.items()])
        for name in sorted(runs)
    ]
    unjudged = {query for run in runs.values() for query in run if query not in judged}
    return Joined(methods, sorted(unjudged))


def old_table(rankings: str, answers: str) -> str:
    return labeval.table(rankings, answers)
