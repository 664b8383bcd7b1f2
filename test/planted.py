#!/usr/bin/env python3
"""Checks the built program's printed answers on random sheets, by support/answer_checks.py.

Beyond the gate's seeds, about one sheet in 200 takes seconds or minutes, and one in 1,000 has a refusal
that's true in a way that these checks don't know.
usage: planted.py [FIRST_SEED COUNT]
"""
from support import answer_checks, sheets, trials

# How many sheets of each kind the gate draws, and in how many of those the planted root is found today.
KINDS = [
    (sheets.random_sheet, 1500, 835),
    (sheets.textbook_sheet, 500, 210),
    (sheets.chain_sheet, 200, 200),
    (sheets.factored_sheet, 500, 157),
    (sheets.pipe_sheet, 200, 136),
    (sheets.quadratic_sheet, 400, 358),
    (sheets.cubic_sheet, 200, 200),
    (sheets.nested_sheet, 100, 100),
    (sheets.power_sheet, 200, 145),
    (sheets.cancelling_sheet, 200, 0),
]

# These are refused, though the model gets x to the first or second power. No rule promises them, since
# x isn't one line from letters that can be found. But no other sheet may join them.
MISSED = {
    sheets.random_sheet: [32, 144, 145, 209, 323, 752, 767, 969, 1033, 1314],
    sheets.textbook_sheet: [205, 444],
    sheets.factored_sheet: [455],
}

# Every check has to be reached, and what the checks let off mustn't grow.
AT_LEAST = {
    "true root among other unknowns": 3500,
    "ruled out for its reason": 550,
    "ruled out as a double root": 90,
    "true forgone root": 60,
    **{f"found in {kind.__name__}": least for kind, _, least in KINDS},
}
AT_MOST = {
    "solution at a zero divisor": 783,
    "solution in a case that's left open": 21,
    "unconfirmed root": 5,
    "too hard for the model": 0,
    "missed, and not one of MISSED": 0,
}


def check(kind, seed):
    for name in answer_checks.check(kind, seed):
        yield name
        if name == "found":
            yield f"found in {kind.__name__}"
        if name == "missed" and seed not in MISSED.get(kind, []):
            yield "missed, and not one of MISSED"


if __name__ == "__main__":
    drawn = trials.cases((kind, count) for kind, count, _ in KINDS)
    trials.run(check, [case for case in drawn if case not in sheets.TANGLES], AT_LEAST, AT_MOST)
