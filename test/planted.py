#!/usr/bin/env python3
"""Checks the built program's printed answers on random sheets, by plain arithmetic.

Each sheet is made to be true at a planted point. The checks share no code with the program.
usage: planted.py [FIRST_SEED [COUNT]]
"""
import os
import random
import re
import subprocess
import sys
from collections import Counter

from arithmetic import holds, letters, sign, sqrt, value
from sheets import random_sheet, textbook_sheet


def conditions_in(text):
    return re.findall(r"^ +(?:if )?(.*)  \[(.*)\]$", text, re.M)


def is_listed(divisor, listed, rng):
    """Says whether some listed divisor is a fixed multiple of this one."""
    names = letters(" ".join(listed + [divisor]))
    points = [{name: rng.randint(1000, 9999) for name in sorted(names)} for _ in range(2)]
    for other in listed + ["1"]:
        ratio = f"({divisor})/({other})"
        first, second = (value(ratio, point, root=lambda x: sqrt(abs(x))) for point in points)
        if other == divisor or (None not in (first, second) and sign(first / second - 1) == 0):
            return True
    return False


def ask(lines, known, wanted):
    command = [os.environ["PROGRAM"], "--want", wanted, "--know", ",".join(known)]
    try:
        return subprocess.run(command, input="\n".join(lines), text=True, capture_output=True, timeout=60)
    except subprocess.TimeoutExpired:
        raise AssertionError(f"too slow: {wanted} from {known} in {lines}") from None


def roots_in(answer, name):
    """Returns the conditions that all roots share, and each formula with all of its conditions."""
    formulas, rest = answer.split("\nSteps\n")[0].split("\nConditions\n")
    shared = conditions_in(rest.split("\nRuled out\n")[0])
    blocks = re.findall(rf"^(?:or )?{name} = (.*)\n((?:    if .*\n)*)", formulas, re.M)
    return shared, [(formula, shared + conditions_in(provisos)) for formula, provisos in blocks]


def has_planted_root(roots, name, point):
    return any(
        holds(f"{name} = {formula}", point) and all(holds(text, point) for text, _ in conditions)
        for formula, conditions in roots
    )


def finds(lines, known, name, point):
    run = ask(lines, known, name)
    return run.returncode == 0 and has_planted_root(roots_in(run.stdout, name)[1], name, point)


def is_one_line_away(line, lines, known, point):
    """Says whether a user could get x by asking for the line's other unknowns, and then for x."""
    others = sorted(letters(line) - {"x", *known})
    return finds([line], known + others, "x", point) and all(finds(lines, known, each, point) for each in others)


def check(kind, seed):
    """Returns what kind of answer the program gave."""
    rng = random.Random(seed)
    point, known, equations, assumptions = kind(rng)
    lines = [text for text, _ in equations]
    on_sheet = letters(" ".join(lines))
    if "x" not in on_sheet:
        return "no x"
    lines += [f"assume {each}" for each in assumptions if letters(each) <= on_sheet]
    context = f"{kind.__name__} {seed}, {point}, knowing {known}\n" + "\n".join(lines)
    run = ask(lines, known, "x")
    context += f"\n{run.stdout}{run.stderr}"
    assert run.returncode == (0 if run.stdout.startswith("x = ") else 1), context
    if run.stdout.startswith("No formula"):
        # A letter isn't refused if it's one line from letters that aren't.
        for line, _ in equations:
            assert not is_one_line_away(line, lines, known, point), f"{line} gives x: {context}"
        return "no formula"

    head, steps = run.stdout.split("\nSteps\n")
    shared, roots = roots_in(run.stdout, "x")

    # A formula has only known letters.
    assert all(letters(formula) <= set(known) for formula, _ in roots), context

    # Everything that's divided by is listed, whether on a line that's used or in a step.
    used = [equations[int(line) - 1] for line in re.findall(r"Take line (\d+)", steps)]
    nonzero = [text for text, _ in conditions_in(head) if text.endswith(" != 0")]
    divided_by = [divisor for _, divisors in used for divisor in divisors]
    divided_by += re.findall(r"(?:Divide \(\d+\) by|dividing by) (.*?):", steps)
    divided_by += re.findall(r"common factor (.*?) in \(", steps)
    for divisor in divided_by:
        listed = [text[: -len(" != 0")] for text in nonzero]
        assert is_listed(divisor, listed, rng), f"{divisor} isn't listed: {context}"

    # Where x is the only unknown, each root that meets its conditions solves the equations.
    if letters(" ".join(text for text, _ in used + shared)) <= {"x", *known}:
        for formula, conditions in roots:
            trial = {name: rng.randint(-9, 9) for name in known}
            if all(holds(text, trial) for text, _ in conditions if "x" not in letters(text)):
                trial["x"] = value(formula, trial)
                assert trial["x"] is not None, f"{formula} at {trial}: {context}"
                assert all(holds(text, trial) for text, _ in used + conditions), f"{trial}: {context}"

    # The planted value is one of the roots, unless a divisor that's listed is zero there.
    is_found = has_planted_root(roots, "x", point)
    steps_divisors = [text for text, origin in conditions_in(head) if "divided by in step" in origin]
    if not all(holds(text, point) for text in steps_divisors):
        return "found at a zero divisor" if is_found else "zero divisor"
    assert is_found, f"the planted root is lost: {context}"

    # Until the steps fork, each is true at the planted point.
    for step in re.split(r".*(?:Solve the quadratic|now try)", steps)[0].splitlines():
        assert holds(re.split(r": |multiplies out to ", step)[-1], point), f"{step}: {context}"
    return "found"


if __name__ == "__main__":
    for kind, usual_count, least in [(random_sheet, 1500, 0.4), (textbook_sheet, 500, 0.3)]:
        first, count = (list(map(int, sys.argv[1:])) + [0, usual_count][len(sys.argv) - 1 :])[:2]
        answers = Counter(check(kind, seed) for seed in range(first, first + count))
        print(kind.__name__, dict(answers))
        assert answers["found"] > count * least, "too few sheets were solved"
