#!/usr/bin/env python3
"""Draws sheets where x has several roots, and letters that other lines give from x are assumed about.

A user who tests the conditions that are in known quantities has to be left with just the roots that model.py
allows. An assumption may only go unchecked if it can't tell the roots apart, or if no root is allowed at all.
That has to hold too when more is known, which gives those letters in other ways.
usage: assumed.py [FIRST_SEED COUNT]
"""
import random

from support import trials
from support.answer_checks import all_hold, check_assumptions
from support.arithmetic import holds, letters, sign, value
from support.model import System
from support.printed import Answer
from support.program import ask

KNOWN = ["a", "b", "c"]
FOR_X = [
    ["x^2 = a"],
    ["x^2 = a^2"],
    ["x^2 + b*x = a"],
    ["x^3 = a*x"],
    ["y^2 = a", "x = y + b"],
    ["y^2 = a", "x = b*y^3"],
    ["y^2 = a", "x^2 = y^2 + b"],
    ["y^2 = a", "x^2 = y + b"],
    ["y*x^2 = y*a", "y = x + 100*b"],
]

# These give the letter {0} from an earlier one, {1}, or else without it.
FOR_OTHERS = [
    ["{0} = {1} + c"],
    ["{1} = b + c*{0}"],
    ["{0}*{1} = c"],
    ["{0} = c*{1}^3"],
    ["{0} = {1}^2 - c"],
    ["{0}^2 = {1} + c"],
    ["{0}^2 + c*{0} = {1}"],
    ["{0} = c*{0}{0}", "{0}{0} = {1} - b"],
    ["{0} = c - b"],
]

# Each gives one more known quantity from a letter, and so that letter or its size from the known quantities.
MEASURED = ["{0}^2", "b*{0}^2 + c", "{0}", "{0} + a", "{0}^2 + {0}", "c/({0}^2 + 1)"]


def check_trial(answer, equations, assumptions, known, measured):
    # A root where a cancelled y is zero is only promised if it's easy to find.
    solutions = [each for each in System(equations, known).solutions() if sign(each.get("y", 1))]

    # What's measured is of one solution, so only that one has to be given.
    wanted = [each for each in solutions if all(holds(one, each) for one in assumptions)][:1] if measured else solutions
    if measured and not wanted:
        return
    known = {**known, **{name: value(formula, wanted[0]) for name, formula in measured.items()}}

    def allowed(these, x):
        return any(sign(each["x"] - x) == 0 and all(holds(one, each) for one in these) for each in solutions)

    given = [value(root.formula, known) for root in answer.roots if all_hold(root.conditions, known)]
    xs = [each["x"] for each in solutions]
    if not any(allowed(assumptions, x) for x in xs):
        assumptions = [each for each in assumptions if each not in answer.unchecked]
    for x in xs:
        is_given = any(sign(x - each) == 0 for each in given)
        is_wanted = any(sign(x - each["x"]) == 0 for each in wanted)
        assert is_given or not (is_wanted and allowed(assumptions, x)), f"x = {float(x)} is lost at {known}"
        for each in assumptions if len(answer.roots) > 1 else []:
            is_telling = any(allowed([each], other) for other in xs) and not allowed([each], x)
            assert not (is_given and is_telling), f"x = {float(x)} breaks {each} at {known}"


def check(extra, seed):
    """Each letter of `extra` is one more known quantity."""
    rng = random.Random(seed)
    equations, assumptions = list(rng.choice(FOR_X)), []
    for name in ["t", "w"][: rng.randint(1, 2)]:
        earlier = rng.choice(sorted(letters(" ".join(equations)) - set(KNOWN)) + ["x"])
        equations += [line.format(name, earlier) for line in rng.choice(FOR_OTHERS)]
        assumptions.append(f"{name} {rng.choice(['>', '>=', '<'])} {rng.choice(['0', '0', '1', 'a', 'x'])}")
    others = sorted(letters(" ".join(equations)) - {*KNOWN, "x", "y"})
    measured = {name: rng.choice(MEASURED).format(rng.choice(others)) for name in extra}
    lines = equations + [f"{name} = {formula}" for name, formula in measured.items()]
    lines = rng.sample(lines, len(lines)) + [f"assume {each}" for each in assumptions]
    run = ask(lines, [*KNOWN, *extra], "x")
    with trials.about(*lines, "", run.stdout + run.stderr):
        assert "\nSteps\n" in run.stdout, "it's refused"
        answer = Answer(run.stdout, "x")
        check_assumptions(assumptions, answer)
        for _ in range(3):
            a, b, c = rng.sample([2, 3, 5, 11, 19], 3)
            known = {"a": a + 12, "b": b * rng.choice([1, -1]), "c": c * rng.choice([7, -7])}
            check_trial(answer, equations, assumptions, known, measured)


if __name__ == "__main__":
    trials.run(check, trials.cases((extra, 300) for extra in ["", "d", "def"]))
