#!/usr/bin/env python3
"""Checks the built program's printed answers on random sheets, by support/answer_checks.py.

Beyond the gate's seeds, about one sheet in 200 takes seconds or minutes, and one in 1,000 has a refusal
that's true in a way that these checks don't know.
usage: planted.py [FIRST_SEED COUNT]
"""
import functools
import sys
from collections import Counter
from multiprocessing import Pool

from support import sheets
from support.answer_checks import check

# How many sheets of each kind the gate draws, and in how many of those the planted root is found today.
KINDS = [
    (sheets.random_sheet, 1500, 835),
    (sheets.textbook_sheet, 500, 210),
    (sheets.chain_sheet, 200, 200),
    (sheets.factored_sheet, 500, 157),
    (sheets.pipe_sheet, 200, 136),
    (sheets.quadratic_sheet, 400, 358),
    (sheets.cubic_sheet, 200, 200),
    (sheets.nested_sheet, 100, 100),
    (sheets.power_sheet, 200, 145),
    (sheets.cancelling_sheet, 200, 0),
]

# These are refused, though the model gets x to the first or second power. No rule promises them, since
# x isn't one line from letters that can be found. But no other sheet may join them.
MISSED = {
    sheets.random_sheet: [32, 144, 145, 209, 323, 752, 767, 969, 1033, 1314],
    sheets.textbook_sheet: [205, 444],
    sheets.factored_sheet: [455],
}

# Every check has to be reached, and what the checks let off mustn't grow.
AT_LEAST = {
    "true root among other unknowns": 3500,
    "ruled out for its reason": 550,
    "ruled out as a double root": 90,
    "true forgone root": 60,
}
AT_MOST = {
    "solution at a zero divisor": 783,
    "solution in a case that's left open": 21,
    "unconfirmed root": 5,
    "too hard for the model": 0,
}

if __name__ == "__main__":
    total, failures, shortfalls = Counter(), [], []
    with Pool(4) as pool:
        for kind, usual_count, least in KINDS:
            first, count = map(int, sys.argv[1:] or [0, usual_count])
            seeds = [seed for seed in range(first, first + count) if (kind, seed) not in sheets.TANGLES]
            seen = Counter()
            for seed, (counts, failure) in zip(seeds, pool.map(functools.partial(check, kind), seeds, 10)):
                seen += counts
                if failure:
                    failures.append(failure)
                if counts["missed"] and seed not in MISSED.get(kind, []):
                    shortfalls.append(f"{kind.__name__} {seed} is refused, though it has a formula")
            print(f"found {seen['found']} of {len(seeds)} by {kind.__name__}")
            if seen["found"] < least:
                shortfalls.append(f"{kind.__name__}: fewer than {least} were solved")
            total += seen
    shortfalls += [f"too few: {name}" for name, least in AT_LEAST.items() if total[name] < least]
    shortfalls += [f"too many: {name}" for name, most in AT_MOST.items() if total[name] > most]

    # The counts only apply to the gate's own seeds.
    failures += [] if sys.argv[1:] else shortfalls
    print(*failures, dict(total), sep="\n")
    sys.exit(bool(failures))
