#!/usr/bin/env python3
"""Draws sheets where a step's divisor is zero at some solutions, which other lines give by first or second powers.

The figures have to be the solutions of the whole sheet by model.py, whichever lines the program chose.
usage: whole_sheet.py [FIRST_SEED COUNT]
"""
import random
import re
import sys
from fractions import Fraction
from multiprocessing import Pool

from arithmetic import holds, value
from figures import rounded
from model import System
from planted import all_hold, ask, check_assumptions
from printed import Answer

FACTORS = ["y", "y", "y^2", "(y - c)", "(y^2 - c)", "(y^2 - c*y)", "(a*y + 1)"]
SIDES = [("x", "a"), ("x^2", "a"), ("x^2", "289"), ("x^2 + b*x", "a"), ("a*x", "0"), ("x^2", "-1 - a^2"), ("x^2", "v")]

# These tie the letter {0} to {1}, so that either gives the other.
LINKS = [
    ["{0} - {1} = b"],
    ["{0} = 3*{1} + 1"],
    ["{0}^2 = {1} + b"],
    ["{0} = c*{1}^2 + b"],
    ["{0}*{1} + {0} = b"],
    ["b = (c + {0}^2)*({1} + 1)"],
    ["{0} + {0}{0} = b", "{0} - 2*{0}{0} = {1}"],
    ["{0}{0}*({0}^2 - {1} - b) = 0", "{0}{0} = {0} - c"],
]

# These say nothing more about x, though they have its letters or tie the known quantities together.
SPARE = ["p = x*y", "p = x + y + a", "p*q = y + c", "d = a + b"]


def factored_sheet(rng):
    """Line 1 gives x unless a factor in y is zero. Other lines lead from y to x."""
    factor, (left, right) = rng.choice(FACTORS), rng.choice(SIDES)
    equations = [f"{factor}*({left}) = {factor}*({right})"] + ["v = a + c"] * (right == "v")
    if rng.random() < 0.1:
        equations.append(f"x = b + {factor}*q")
    else:
        chain = rng.choice(["xy", "xy", "xzy"])
        equations += [line.format(*pair) for pair in zip(chain, chain[1:]) for line in rng.choice(LINKS)]
        equations += rng.sample(SPARE, rng.choice([0, 0, 1]))
    a, b, c = (size * rng.choice([1, 1, -1]) for size in rng.sample([13, 29, 47, 71], 3))
    assumptions = [f"{name} {rng.choice(['>', '<', '>='])} 0" for name in "xy" if rng.random() < 0.2]
    return equations, assumptions, {"a": a, "b": b, "c": c, "d": a + b}, "x"


# Each has its free quantities, laws that give the others in turn, and laws that follow from those.
TOPICS = [
    ("u a t m", "v = u + a*t; s = u*t + a*t^2/2; k = m*v^2/2", "v^2 = u^2 + 2*a*s; s = (u + v)*t/2"),
    ("i r t", "v = i*r; p = v*i; q = i*t; w = p*t", "p = i^2*r; w = q*v"),
    ("k x y", "f = k*x; g = k*y; w = k*(y^2 - x^2)/2", "w = (f + g)*(y - x)/2; f*y = g*x"),
]


def restated_sheet(rng):
    """A law is stated in several ways, and the values are so small that one way often divides by zero."""
    free, laws, restated = rng.choice(TOPICS)
    point = {name: Fraction(rng.choice([0, 1, 2, 2, -2])) for name in free.split()}
    for name, formula in (law.split(" = ") for law in laws.split("; ")):
        point[name] = value(formula, point, Fraction)
    wanted, *known = rng.sample(sorted(point), len(free.split()) + 1)
    assumptions = [f"{name} > 0" for name in point if point[name] > 0 and rng.random() < 0.1]
    return f"{laws}; {restated}".split("; "), assumptions, {name: float(point[name]) for name in known}, wanted


def check_formulas(lines, assumptions, known, wanted, expected):
    """Without values, the roots that meet their printed conditions are the same ones."""
    run = ask(lines, known, wanted)
    assert "\nSteps\n" in run.stdout, "it's refused"
    answer = Answer(run.stdout, wanted)
    check_assumptions(assumptions, answer)
    given = {rounded(value(root.formula, known), 6) for root in answer.roots if all_hold(root.conditions, known)}
    assert expected <= given, f"the formulas give {given}"


def check(kind, seed):
    rng = random.Random(seed)
    equations, assumptions, known, wanted = kind(rng)
    lines = rng.sample(equations, len(equations)) + [f"assume {each}" for each in assumptions]
    system = System(equations, known)
    solutions = [] if system.leaves_open(wanted) else system.solutions()
    expected = {rounded(each[wanted], 6) for each in solutions if all(holds(one, each) for one in assumptions)}
    items = [f"{name}={x}" for name, x in known.items()]
    run = ask(lines, items, wanted)

    # A letter that only special values settle has no formula, and so no figures.
    if not expected or (kind is restated_sheet and "\nFigures\n" not in run.stdout):
        return None

    section = re.search(r"\nFigures\n((?:  .*\n)+)", run.stdout)
    figures = re.findall(rf"^  {wanted} = (\S+).*\n(    if)?", section[1] if section else "", re.M)
    given, sure = {x for x, _ in figures}, {x for x, has_if in figures if not has_if}
    try:
        assert expected <= given, f"{expected - given} is lost"
        if kind is factored_sheet:
            check_formulas(lines, assumptions, known, wanted, expected)

        # Unused lines aren't checked, so a figure only has to fit the others, and only where its `if` lines hold.
        used = [lines[int(number) - 1] for number in set(re.findall(r"Take line (\d+)", run.stdout))]
        system = System(used, known)
        fitting = {rounded(each[wanted], 6) for each in system.solutions()} | expected
        assert sure <= fitting or not system.is_finite(), f"{sure - fitting} is no solution"
    except AssertionError as failure:
        return f"{kind.__name__} {seed}: {failure}, for {wanted} at {','.join(items)} in {'; '.join(lines)}"


KINDS = [(factored_sheet, 400), (restated_sheet, 1200)]

if __name__ == "__main__":
    drawn = []
    for kind, usual_count in KINDS:
        first, count = map(int, sys.argv[1:] or [0, usual_count])
        drawn += [(kind, seed) for seed in range(first, first + count)]
    with Pool(4) as pool:
        failures = list(filter(None, pool.starmap(check, drawn, 5)))
    print(*failures, f"{len(failures)} of {len(drawn)} failed", sep="\n")
    sys.exit(bool(failures))
