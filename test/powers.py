#!/usr/bin/env python3
"""Checks that a high power of a sum stays short and quick, and that keeping it whole changes nothing else.
That has to hold whether the sum is written in known quantities, or other lines give its letters.

usage: powers.py [FIRST_SEED COUNT]
"""
import functools
import random
from decimal import Decimal

from support import program, trials
from support.answer_checks import all_hold, follow, gives
from support.arithmetic import value
from support.printed import Answer

ask = functools.partial(program.ask, seconds=10)

KNOWN = ["a", "b", "r", "n"]
LONGEST_LINE = 400

# Each sum is written in several ways, and the last is twice the others.
SUMS = [
    ["1 + r", "r + 1", "(r^2 + r)/r", "2 + 2*r"],
    ["1 + r/365", "(365 + r)/365", "r/365 + 1", "2 + r/365 + r/365"],
    ["1 + r/n", "(n + r)/n", "r/n + 1", "2*(1 + r/n)"],
    ["1 - r*b", "-(b*r - 1)", "1 + a - b*r - a", "2 - 2*b*r"],
    ["1 + r - r*b + r^2", "r*(r - b) + r + 1", "r^2 + 1 + r*(1 - b)", "2*(1 + r - r*b + r^2)"],
]

# In these, s and t are one sum, d is twice it and o is another. Each line comes with its real roots.
LINES = [
    ("a = x*({s})^{p}", ["a/({s})^{p}"]),
    ("a = x*r/(1 - ({s})^-{p})", ["a*(1 - 1/({s})^{p})/r"]),
    ("a = x*(1/({s}))^{p} + b", ["(a - b)*({s})^{p}"]),
    ("a*(({s})^{p} - 1) = x*(({t})^{q} - 1)", ["a*(({s})^{p} - 1)/(({s})^{q} - 1)"]),
    ("x = a*(({s})^{p} - ({t})^{q})/(({s})^{p} - 1)", ["a*(({s})^{p} - ({s})^{q})/(({s})^{p} - 1)"]),
    ("x = (({s})^{p} - 1)*(({t})^{q} - 1)", ["(({s})^{p} - 1)*(({s})^{q} - 1)"]),
    ("x = a*(1 - (({o})/({s}))^{p})/(r - b)", ["a*(1 - ({o})^{p}/({s})^{p})/(r - b)"]),
    ("x*({s})^{p} = a*({t})^2 + b*({t})", ["(a*({s}) + b)*({s})/({s})^{p}"]),
    ("x*({s})^{p} = a*({d})^5", ["32*a*({s})^5/({s})^{p}"]),
    ("x = y*({s})^{p} - b; y*({o})^{q} = a", ["a*({s})^{p}/({o})^{q} - b"]),
    ("x = ((({s})^{p} + 1)/2)^5", ["(({s})^{p} + 1)^5/32"]),
    ("x^2 = a*({s})^{p}", ["sqrt(a*({s})^{p})", "-sqrt(a*({s})^{p})"]),
    ("x^2 = x*({s})^{p}", ["0", "({s})^{p}"]),
    ("(x - ({s})^{p})*(x - ({t})^{p}) = 0", ["({s})^{p}"]),
    ("x^2*(({s})^{p} - ({t})^{p}) + x = a", ["a"]),
    ("x^2/(x - ({s})^{p}) = ({t})^{p}*({t})^{p}/(x - ({s})^{p})", ["-({s})^{p}"]),
]

ZEROS = [
    "({s})^{p} - ({t})^{p}",
    "({s})^{p}*({t}) - ({t})^{p}*({s})",
    "({s})^{p}*({t})^2 - ({t})*({s})^{p}*({t})",
    "({d})^{p} - 2^{p}*({s})^{p}",
    "(0 - ({s}))^{p}*(-1)^{p} - ({t})^{p}",
    "(({s})*({t}) + 0)^{p} - (({s})^2)^{p}",
    "(({s})*({o}) + 0)^{p} - ({t})^{p}*({o})^{p}",
    "(({s})^{p} + 1)^5 - (1 + ({t})^{p})^5",
    "({s})^5 - ({t})^4*({t})",
    "({s})^5 - ({t} - 1)^4*({t} + 4) - 10*({t} - 1)^2*({t}) - 5*({t}) + 4",
]

# Each way to divide by z comes with the exit code that's due.
DIVISIONS = [
    ("x = a/({z})", 2),
    ("x = a*({z})^-7", 2),
    ("x = a + b + r + n; assume a/({z}) > 0", 2),
    ("x*({z}) = a", 1),
    ("x*y = a; y = {z}", 1),
    ("x = a/(y - r); y = r + {z}", 1),
]

# In each, the lines make i equal to r, some of them by way of j.
RATES = [
    (["i = r"], "0"),
    (["j = (r + b)/12", "i = 12*j - b"], "(r + b)/12"),
    (["3*j = r + a", "i + a = 3*j"], "(r + a)/3"),
    (["j/r = a", "i*a = j"], "a*r"),
    (["j*r = a", "a/i = j"], "a/r"),
]


def in_place(rng, line, parts):
    return line.format(**parts).split("; "), {}


def from_other_lines(rng, line, parts):
    """Other lines give the rate, or the whole of a sum."""
    lines, j = rng.choice(RATES)
    moved = {name: parts[name].replace("r", "i") for name in "stdo"}
    if rng.random() < 0.3:
        lines, moved["s"] = [*lines, f"g = {moved['s']}"], "g"
    lines = lines + line.format(**{**parts, **moved}).split("; ")
    return rng.sample(lines, len(lines)), {"i": "r", "j": j, "g": parts["s"]}


def check_roots(rng, parts, written):
    line, formulas = rng.choice(LINES)
    lines, others = written(rng, line, parts)
    run = ask(lines, KNOWN, "x")
    line, template = "; ".join(lines), line
    assert run.returncode == 0, line
    assert max(map(len, run.stdout.splitlines())) <= LONGEST_LINE, f"{line} is multiplied out"

    # The rate is small, so that even the longest powers are of a size to compare.
    point = {name: Decimal(rng.randrange(1000, 3000)) / 1000 for name in KNOWN}
    point["r"] /= rng.choice([1000, -1000])
    answer = Answer(run.stdout, "x")
    assert len(answer.roots) == len(formulas), f"{line} has other roots"
    for formula in formulas:
        x, y = (value(each.format(**parts), point) for each in [formula, "a/({o})^{q}"])
        solution = {**point, "x": x, "y": y, **{name: value(each, point) for name, each in others.items()}}
        assert gives(answer, "x", solution), f"{line} doesn't give {formula}"
        follow(answer, solution)

    # Where a sum is zero or has no value, a root that meets its conditions still has to have one.
    used = [parts[each] for each in "sto" if f"{{{each}}}" in template]
    for odd in [{"r": -1}, {"r": -365}, {"r": -2, "n": 2}, {"n": 0}, {"r": 0}, {"r": 1, "b": 1}]:
        place = {**point, **odd}
        for root in answer.roots:
            if all_hold(root.conditions, place):
                assert None not in [value(each, place) for each in [root.formula, *used]], f"{line} hides a divisor"


def check_zero(rng, parts):
    zero, (division, code) = rng.choice(ZEROS), rng.choice(DIVISIONS)
    lines = division.format(z=zero.format(**parts)).split("; ")
    assert ask(lines, KNOWN, "x").returncode == code, f"{lines} divides by zero"
    lines = division.format(z=zero.format(**parts) + " + 1/10^60").split("; ")
    assert ask(lines, KNOWN, "x").returncode == 0, f"{lines} doesn't divide by zero"


def check(seed):
    rng = random.Random(seed)
    ways, others = rng.sample(SUMS, 2)
    p, q = rng.sample([5, 6, 12, 119, 360, 3650], 2)
    parts = dict(s=rng.choice(ways[:3]), t=rng.choice(ways[:3]), d=ways[3], o=others[0], p=p, q=q)
    with trials.about(f"with {parts}"):
        check_roots(rng, parts, in_place)
        check_zero(rng, parts)
        check_roots(rng, parts, from_other_lines)


if __name__ == "__main__":
    trials.run(check, [(seed,) for seed in trials.seeds(600)])
