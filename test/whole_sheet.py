#!/usr/bin/env python3
"""Draws sheets where a step's divisor is zero at some solutions, which other lines give by first or second powers.

The figures have to be the solutions of the whole sheet by model.py, whichever lines the program chose. Where
those are endless, none may be solved again unless its `if` lines settle the letter.
usage: whole_sheet.py [FIRST_SEED COUNT]
"""
import random
import re
from fractions import Fraction

from support import trials
from support.answer_checks import all_hold, check_assumptions
from support.arithmetic import holds, letters, value
from support.figure_checks import check_settled, rounded
from support.model import System
from support.printed import Answer, figures_in
from support.program import ask, with_values

FACTORS = ["y", "y", "y^2", "(y - c)", "(y^2 - c)", "(y^2 - c*y)", "(a*y + 1)"]
SIDES = [("x", "a"), ("x^2", "a"), ("x^2", "289"), ("x^2 + b*x", "a"), ("a*x", "0"), ("x^2", "-1 - a^2"), ("x^2", "v")]

# These tie the letter {0} to {1}, so that either gives the other.
LINKS = [
    ["{0} - {1} = b"],
    ["{0} = 3*{1} + 1"],
    ["{0}^2 = {1} + b"],
    ["{0} = c*{1}^2 + b"],
    ["{0}*{1} + {0} = b"],
    ["b = (c + {0}^2)*({1} + 1)"],
    ["{0} + {0}{0} = b", "{0} - 2*{0}{0} = {1}"],
    ["{0}{0}*({0}^2 - {1} - b) = 0", "{0}{0} = {0} - c"],
]

# These say nothing more about x, though they have its letters or tie the known quantities together.
SPARE = ["p = x*y", "p = x + y + a", "p*q = y + c", "d = a + b"]


def zero_factor_sheet(rng):
    """Line 1 gives x unless a factor in y is zero. Other lines lead from y to x."""
    factor, (left, right) = rng.choice(FACTORS), rng.choice(SIDES)
    equations = [f"{factor}*({left}) = {factor}*({right})"] + ["v = a + c"] * (right == "v")
    if rng.random() < 0.1:
        equations.append(f"x = b + {factor}*q")
    else:
        chain = rng.choice(["xy", "xy", "xzy"])
        equations += [line.format(*pair) for pair in zip(chain, chain[1:]) for line in rng.choice(LINKS)]
        equations += rng.sample(SPARE, rng.choice([0, 0, 1]))
    a, b, c = (size * rng.choice([1, 1, -1]) for size in rng.sample([13, 29, 47, 71], 3))
    assumptions = [f"{name} {rng.choice(['>', '<', '>='])} 0" for name in "xy" if rng.random() < 0.2]
    return equations, assumptions, {"a": a, "b": b, "c": c, "d": a + b}, "x"


# Each has its free quantities, laws that give the others in turn, and laws that follow from those.
TOPICS = [
    ("u a t m", "v = u + a*t; s = u*t + a*t^2/2; k = m*v^2/2", "v^2 = u^2 + 2*a*s; s = (u + v)*t/2"),
    ("i r t", "v = i*r; p = v*i; q = i*t; w = p*t", "p = i^2*r; w = q*v"),
    ("k x y", "f = k*x; g = k*y; w = k*(y^2 - x^2)/2", "w = (f + g)*(y - x)/2; f*y = g*x"),
]


def restated_sheet(rng):
    """A law is stated in several ways, and the values are so small that one way often divides by zero."""
    free, laws, restated = rng.choice(TOPICS)
    point = {name: Fraction(rng.choice([0, 1, 2, 2, -2])) for name in free.split()}
    for name, formula in (law.split(" = ") for law in laws.split("; ")):
        point[name] = value(formula, point, Fraction)
    wanted, *known = rng.sample(sorted(point), len(free.split()) + 1)
    assumptions = [f"{name} > 0" for name in point if point[name] > 0 and rng.random() < 0.1]
    return f"{laws}; {restated}".split("; "), assumptions, {name: float(point[name]) for name in known}, wanted


MORE_TOPICS = [
    ("f l e", "m = f*l; d = f*l^3/3; u = f*d/2; w = e*u", "6*u = m^2*l"),
    ("m v k x", "p = m*v; f = k*x; e = m*v^2/2 + k*x^2/2", "2*e = p*v + f*x"),
    ("i j r", "v = i*r; u = j*r; p = i^2*r; w = r*(i^2 + j^2)", "w = v*i + u*j"),
]


def idle_sheet(rng):
    """Half of the values are zero and some lines are left out, so the letter is often open, or nearly so."""
    free, laws, restated = rng.choice(TOPICS + MORE_TOPICS)
    point = {name: Fraction(rng.choice([0, 0, 0, 1, 2, -2])) for name in free.split()}
    for name, formula in (law.split(" = ") for law in laws.split("; ")):
        point[name] = value(formula, point, Fraction)
    equations = f"{laws}; {restated}".split("; ")
    equations = rng.sample(equations, len(equations) - rng.choice([0, 1, 2]))
    point = {name: float(point[name]) for name in sorted(letters(" ".join(equations)))}
    wanted, *known = rng.sample(sorted(point), min(len(point), len(free.split()) + 1))
    compared = [f"{name} {rng.choice(['> 0', '> 1', '!= 0', '>= 0'])}" for name in point if rng.random() < 0.3]
    return equations, [each for each in compared if holds(each, point)], {name: point[name] for name in known}, wanted


def check_formulas(lines, assumptions, known, wanted, expected):
    """Without values, the roots that meet their printed conditions are the same ones."""
    run = ask(lines, known, wanted)
    assert "\nSteps\n" in run.stdout, "it's refused"
    answer = Answer(run.stdout, wanted)
    check_assumptions(assumptions, answer)
    given = {rounded(value(root.formula, known), 6) for root in answer.roots if all_hold(root.conditions, known)}
    assert expected <= given, f"the formulas give {given}"


# Solving again doesn't find every solution that needs special values. Here it misses v = 0, from v*i = 0 and v = i*r.
MISSED = [(idle_sheet, 3032)]


def check(kind, seed):
    rng = random.Random(seed)
    equations, assumptions, known, wanted = kind(rng)
    lines = rng.sample(equations, len(equations)) + [f"assume {each}" for each in assumptions]
    system = System(equations, known)
    solutions = [] if system.leaves_open(wanted) else system.solutions()
    expected = {rounded(each[wanted], 6) for each in solutions if all(holds(one, each) for one in assumptions)}
    items = with_values(known, known)
    run = ask(lines, items, wanted)
    section = figures_in(run.stdout)
    figures = [line for line in section if line.text.startswith(f"{wanted} = ")]
    given = {line.text.split(" = ")[1] for line in figures}
    sure = {line.text.split(" = ")[1] for line in figures if not line.ifs}
    with trials.about(f"for {wanted} at {','.join(items)} in {'; '.join(lines)}"):
        yield from (check_settled(line, equations, assumptions, known, wanted) for line in figures if line.is_again)
        if section and not figures and system.leaves_open(wanted):
            yield "open letter with no figure"

        # A letter that only special values settle has no formula, and so no figures.
        if not expected or (kind is not zero_factor_sheet and not section):
            return

        assert expected <= given or (kind, seed) in MISSED, f"{expected - given} is lost"
        if kind is zero_factor_sheet:
            check_formulas(lines, assumptions, known, wanted, expected)

        # Unused lines aren't checked, so a figure only has to fit the others, and only where its `if` lines hold.
        used = [lines[int(number) - 1] for number in set(re.findall(r"Take line (\d+)", run.stdout))]
        system = System(used, known)
        fitting = {rounded(each[wanted], 6) for each in system.solutions()} | expected
        assert sure <= fitting or not system.is_finite(), f"{sure - fitting} is no solution"


KINDS = [(zero_factor_sheet, 400), (restated_sheet, 1200), (idle_sheet, 4000)]

# Giving no figure would never be a guess, so those that are settled are counted.
AT_LEAST = {"settled figure": 689, "open letter with no figure": 1073}

if __name__ == "__main__":
    trials.run(check, trials.cases(KINDS), AT_LEAST)
