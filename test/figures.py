#!/usr/bin/env python3
"""Gives values to random sheets, and checks the figures against the printed conditions and model.py's solutions.

The values are small, so that divisors and radicands are often zero and figures often end in a half.
usage: figures.py [FIRST_SEED COUNT]
"""
import re
from decimal import Decimal

from support import sheets, trials
from support.arithmetic import holds, letters, sign, value
from support.figure_checks import check_settled, rounded
from support.model import System, TooHard
from support.printed import Answer, figures_in, without_figures
from support.program import ask, with_values
from support.sheets import Sheet


def is_false(condition, point):
    """One that lacks a value, divides by zero or isn't real is passed over."""
    sides = re.split(r" (?:>=|<=|!=|>|<|=) ", condition)
    has_value = letters(condition) <= set(point) and all(value(side, point) is not None for side in sides)
    return has_value and not holds(condition, point)


def check_root(root, line, known, solutions, digits):
    listed = [each.text for each in root.conditions if not each.origin.startswith("so that")]
    x = value(root.formula, known)
    own = [point for point in solutions if x is not None and sign(point["x"] - x) == 0]
    if named := re.fullmatch("no figure: (.*) fails", line.text):
        earlier = listed[: listed.index(named[1])]
        assert not any(is_false(each, known) for each in earlier), f"one fails before {named[1]}"
        assert is_false(named[1], known) or not letters(named[1]) <= set(known), f"{named[1]} isn't false"
        for point in own:
            is_met = all(letters(each.text) <= set(point) and holds(each.text, point) for each in root.conditions)
            assert not is_met, "a figure is lost"
        yield "false condition"
    else:
        assert not any(is_false(each.text, known) for each in root.conditions), "a condition is false"
        assert line.text == f"x = {rounded(x, digits)}", f"it should be {rounded(x, digits)}"
        assert line.ifs == [each for each in listed if each in line.ifs and letters(each) - set(known)]
        yield "figure"


def check_figure(line, assumed, system, solutions, digits):
    """An `if` line may be one that no solution meets, and a sample of endless solutions may miss the figure."""
    judged = [each for each in assumed if each not in line.ifs]
    for point in solutions:
        if line.text == f"x = {rounded(point['x'], digits)}" and not any(is_false(each, point) for each in judged):
            return "true figure"
    assert line.ifs or not system.is_finite(), f"{line.text} is no solution"
    return "unconfirmed figure"


def check_again(answer, again, known, allowed, system, digits, given):
    divisors = [f"{step.divisor} != 0" for step in answer.steps.values() if step.divisor]
    figures = [Decimal(line.text.removeprefix("x = ")) for line in again]
    assert figures == sorted(figures), "they're out of order"
    if any(is_false(each, known) for each in divisors) and system.is_finite():
        new = []
        for x in sorted(point["x"] for point in allowed):
            if all(sign(x - each) for each in given + new):
                new.append(x)
        is_same = [line.text for line in again] == [f"x = {rounded(x, digits)}" for x in new]
        assert is_same or any(line.ifs for line in again), f"solving again should give {new}"
        yield "solved again" if again else "nothing new"
    elif letters(" ".join(divisors)) <= set(known) and not any(is_false(each, known) for each in divisors):
        assert not again, "no step divides by zero"


def ask_with(sheet, known, digits):
    return ask(sheet.lines, [*with_values(sheet.known, known), "spare=1"], "x", "--digits", str(digits))


def lines_in(output, plain):
    lines = figures_in(output)
    assert lines and without_figures(output) == plain, "the rest has changed"
    return lines


def check_one_missing(sheet, plain, roots, lines, known, digits):
    """Leaving a value out can only turn a line into one that asks for it, or that has it in an `if`."""
    name = sheet.rng.choice(sheet.known)
    fewer = {each: x for each, x in known.items() if each != name}
    for root, full, line in zip(roots, lines, lines_in(ask_with(sheet, fewer, digits).stdout, plain)):
        if line.text.endswith(" fails"):
            assert full.text.endswith(" fails"), f"without {name}, {line.text}"
        elif name in letters(root.formula):
            assert line.text == f"no figure: no value for {name}", f"{name} has no value"
        else:
            is_same = line.text == full.text and set(full.ifs) <= set(line.ifs)
            assert is_same or full.text in [f"no figure: {each} fails" for each in line.ifs], f"without {name}, {line}"
            yield "figure without a value"


def check_values(sheet, plain, known, digits):
    run = ask_with(sheet, known, digits)
    if any(is_false(each, known) for each in sheet.assumptions) or run.returncode == 2:
        assert run.returncode == 2, "an assumption is broken"
        broken = re.search("the assumption (.*) is broken", run.stderr)[1]
        samples = [{name: Decimal(n) / 7 for name in letters(broken)} | known for n in [-99, -1, 0, 1, 99]]
        assert not any(holds(broken, point) for point in samples), f"{broken} isn't broken"
        yield "mistake"
        return

    lines, answer = lines_in(run.stdout, plain), Answer(plain, "x")
    count = len(answer.roots)
    assert [line.is_again for line in lines] == [False] * count + [True] * (len(lines) - count)
    figures = [line for line in lines if line.text.startswith("x = ")]
    assert run.returncode == (0 if figures else 1), "the exit code is wrong"
    if known:
        yield from check_one_missing(sheet, plain, answer.roots, lines, known, digits)

    system = System([sheet.equations[line - 1] for line in answer.lines], known)
    solutions = system.solutions()
    assumed = [each.text for each in answer.conditions if each.origin == "assumed"]
    for root, line in zip(answer.roots, lines):
        yield from check_root(root, line, known, solutions, digits)
    for line in figures:
        # Where the used lines leave x open, solving again may settle it by the others.
        more = System(sheet.equations, known).solutions() if line.is_again and not system.is_finite() else []
        yield check_figure(line, assumed, system, solutions + more, digits)
        if line.is_again and system.leaves_open("x"):
            yield check_settled(line, sheet.equations, sheet.assumptions, known, "x")
    allowed = [point for point in solutions if not any(is_false(each, point) for each in assumed)]
    given = [value(root.formula, known) for root, line in zip(answer.roots, lines) if line in figures]
    yield from check_again(answer, lines[count:], known, allowed, system, digits, given)


def check(kind, seed):
    sheet = Sheet(kind, seed)
    plain = ask(sheet.lines, sheet.known, "x")
    if plain.returncode != 0:
        return
    small = [{name: Decimal(sheet.rng.choice("-2 -1 -0.5 0 0 0 1 1 2.5 4".split())) for name in sheet.known} for _ in "12"]
    for known in [sheet.planted, *small] if sheet.known else [{}]:
        digits = sheet.rng.choice([1, 1, 2, 6, 50])
        with trials.about(f"at {known}, {digits} digits", *sheet.lines):
            try:
                yield from check_values(sheet, plain.stdout, known, digits)
            except TooHard:
                yield "too hard for the model"


KINDS = [
    (sheets.vanishing_sheet, 800),
    (sheets.random_sheet, 500),
    (sheets.textbook_sheet, 100),
    (sheets.chain_sheet, 100),
    (sheets.factored_sheet, 80),
    (sheets.pipe_sheet, 50),
    (sheets.quadratic_sheet, 200),
    (sheets.cubic_sheet, 50),
    (sheets.nested_sheet, 50),
    (sheets.power_sheet, 100),
]

# Every check has to be reached, and what the checks let off mustn't grow.
AT_LEAST = {"true figure": 4900, "false condition": 2900, "figure without a value": 1900, "mistake": 390, "solved again": 140}
AT_MOST = {"unconfirmed figure": 9, "too hard for the model": 0}

if __name__ == "__main__":
    trials.run(check, trials.cases(KINDS), AT_LEAST, AT_MOST)
