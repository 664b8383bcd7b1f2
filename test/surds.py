#!/usr/bin/env python3
"""Draws divisors that are built from square roots of numbers, and are zero for some choices of sign.

Trying each choice to 400 digits gives the real roots. The answer may have no others, nor a divisor that's
zero, and it has to have all that the assumptions allow.
usage: surds.py [FIRST_SEED COUNT]
"""
import itertools
import random
from fractions import Fraction

from support import trials
from support.answer_checks import all_hold
from support.arithmetic import holds, sign, sqrt, value
from support.printed import Answer
from support.program import ask


def related_squares(rng):
    """Returns the squares of some letters, and a formula in them that's zero if they're all positive."""
    p, q, r = (Fraction(n, rng.choice([1, 1, 2, 3, 7])) for n in rng.sample([2, 3, 5, 6, 10, 1009 * 1013], 3))
    k = Fraction(rng.choice([1, 2, 3, 1019]), rng.choice([1, 2, 5, 1021]))
    return rng.choice(
        [
            ({"y": p, "z": p * k**2}, f"({k})*y - z"),
            ({"y": p, "z": k**2 / p}, f"y*z - {k}"),
            ({"y": p, "z": q, "w": p * q * k**2}, f"({k})*y*z - w"),
            ({"y": p, "z": q, "w": p / q}, "y/z - w"),
            ({"y": p, "z": 4 * p, "w": 9 * p, "u": p * k**2}, f"({k})*(y + z + w) - 6*u"),
            ({"y": p * q, "z": q * r, "w": r * p}, f"y*z*w - {p * q * r}"),
            ({"y": p, "z": q, "w": p * k**2, "u": q / k**2}, f"({k})*(y + u) - w - z"),
            ({"y": p, "z": q, "w": p * q}, f"(y + z)^2 - {p + q} - 2*w"),
            ({"y": p, "z": f"{p + k**2} + {2 * k}*y"}, f"y + {k} - z"),
            ({"y": p, "z": q, "w": f"{p + q} + 2*y*z"}, "y + z - w"),
        ]
    )


# Each line comes with its roots for x, given the divisor d. A 0/(d) takes a root away where d is zero.
LINES = [
    ("x*({d}) = a", ["a/({d})"]),
    ("x = a/({d})", ["a/({d})"]),
    ("x*a*({d}) = a + 1", ["(a + 1)/a/({d})"]),
    ("x = (a + {d})*({d})/({d})", ["a + {d} + 0/({d})"]),
    ("x = a + {d}", ["a + {d}"]),
    ("x^2*({d}) = x", ["0", "1/({d})"]),
]


def are_among(some, others):
    return all(any(sign(x - y) == 0 for y in others) for x in some)


def check(seed):
    rng = random.Random(seed)
    squares, divisor = related_squares(rng)
    divisor += rng.choice(["", "", "", " + 1/10^40"])
    line, formulas = rng.choice(LINES)
    assumptions = [f"{name} {rng.choice('>>>>><')} 0" for name in squares if rng.random() < 0.8]
    lines = [line.format(d=divisor), *(f"{name}^2 = {square}" for name, square in squares.items())]
    lines = rng.sample(lines, len(lines)) + [f"assume {each}" for each in assumptions]

    possible, allowed, known = [], [], {"a": 13}
    for signs in itertools.product([1, -1], repeat=len(squares)):
        point = dict(known)
        for (name, square), each in zip(squares.items(), signs):
            point[name] = each * sqrt(value(str(square), point))
        found = [x for each in formulas if (x := value(each.format(d=divisor), point)) is not None]
        possible += found
        allowed += found if all(holds(each, point) for each in assumptions) else []

    run = ask(lines, ["a"], "x")
    roots = Answer(run.stdout, "x").roots if run.returncode == 0 else []
    given = [value(root.formula, known) for root in roots if all_hold(root.conditions, known)]
    divisors = [each for root in roots for each in root.conditions if each.text.endswith(" != 0")]
    is_right = (
        run.returncode in (0, 1)
        and all(value(root.formula, known) is not None for root in roots)
        and all_hold(divisors, known)
        and are_among(allowed, given)
        and are_among(given, possible)
    )
    assert is_right, "\n".join(["its roots are wrong", *lines, "", run.stdout + run.stderr])


if __name__ == "__main__":
    trials.run(check, [(seed,) for seed in trials.seeds(600)])
