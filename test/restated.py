#!/usr/bin/env python3
"""Asks about textbook sheets that state their laws in several ways, often knowing more than is needed.

The known quantities are then tied together, so a divisor that looks harmless may always be zero. Each sheet
has a solution with no coincidences in it, and an answer is no use unless it gives that solution.
usage: restated.py [FIRST_SEED COUNT]
"""
import random
from decimal import Decimal

from support import trials
from support.answer_checks import gives
from support.arithmetic import sign, sqrt, value
from support.printed import Answer
from support.program import ask

# Each has its free quantities, then laws that give the others in turn, and then laws that follow from those.
TOPICS = [
    (
        "u a t m",
        "v = u + a*t; s = u*t + a*t^2/2; f = m*a; k = m*v^2/2; p = m*v; w = f*s",
        "v^2 = u^2 + 2*a*s; s = (u + v)*t/2; k = p^2/(2*m)",
    ),
    (
        "r l c w v",
        "xl = w*l; xc = 1/(w*c); z^2 = r^2 + (xl - xc)^2; i = v/z; p = i^2*r; pf = r/z; q = xl/r",
        "p = v*i*pf",
    ),
    (
        "ra rb v",
        "r = ra + rb; g = 1/r; i = v/r; p = v*i; u = i*rb",
        "p = v^2*g; p = i^2*r; u = v*rb*g",
    ),
    (
        "m v c",
        "g^2 = 1/(1 - v^2/c^2); e = g*m*c^2; p = g*m*v; k = e - m*c^2; b = v/c",
        "e^2 = p^2*c^2 + m^2*c^4",
    ),
    (
        "v r k w",
        "e = k*w; i = (v - e)/r; t = k*i; out = t*w; p = v*i; eta = out/p; loss = i^2*r",
        "p = out + loss; eta = e/v",
    ),
    (
        "u f h",
        "v = u*f/(u - f); m = v/u; hi = m*h; d = u + v; p = 1/f",
        "1/f = 1/u + 1/v; hi = h*f/(u - f)",
    ),
]

# These only get questions whose known quantities are tied together.
MORE_TOPICS = [
    (
        "m g h k",
        "w = m*g; e = w*h; v^2 = 2*g*h; t = v/g; p = m*v; x^2 = 2*e/k; f = k*x",
        "e = m*v^2/2; h = g*t^2/2; e = f*x/2; p = w*t",
    ),
    (
        "c v r",
        "q = c*v; e = q*v/2; tau = r*c; i = v/r; p = v*i",
        "e = c*v^2/2; q = i*tau; e = p*tau/2; p = i^2*r; e = q^2/(2*c)",
    ),
    (
        "m r w",
        "v = w*r; a = v*w; f = m*a; j = m*r^2; l = j*w; k = l*w/2",
        "a = v^2/r; k = m*v^2/2; l = m*v*r; f = 2*k/r",
    ),
    (
        "ra rb v",
        "ia = v/ra; ib = v/rb; i = ia + ib; r = v/i; p = v*i; pa = v*ia",
        "1/r = 1/ra + 1/rb; p = i^2*r; pa = ia^2*ra; ia*ra = ib*rb",
    ),
    (
        "r x i",
        "z^2 = r^2 + x^2; v = i*z; p = i^2*r; q = i^2*x; s = v*i; pf = p/s",
        "s^2 = p^2 + q^2; pf = r/z; s = v^2/z",
    ),
]

# How many of the gate's 3,000 questions have a formula today, by whether they were drawn to be tied. Refusing
# them all would pass the other checks.
AT_LEAST = {"formula": 1988, "formula when tied": 2367}


def worked_out(point, laws):
    """Adds the other quantities to the free ones, or returns None if one of them isn't positive."""
    for law in laws:
        left, right = law.split(" = ")
        x = value(right, point)
        if x is None or sign(x) <= 0:
            return None
        point[left.removesuffix("^2")] = sqrt(x) if left.endswith("^2") else x
    return point


def solution(free, laws, rng):
    """Draws values until all of the quantities are positive."""
    while True:
        if point := worked_out({name: Decimal(rng.randrange(10**6, 10**7)) / 10**6 for name in free}, laws):
            return point


def tied_letters(free, laws, point, rng):
    """Draws some letters that are tied together by the laws, since they move in fewer ways than their number."""
    step = Decimal("1e-150")
    moved = [worked_out({name: point[name] + step * (name == each) for name in free}, laws) for each in free]
    while True:
        names = rng.sample(sorted(point), rng.randint(2, len(free) + 1))
        rows = [[(each[name] - point[name]) / step for each in moved] for name in names]
        while rows and (at := next((at for at, x in enumerate(rows[-1]) if sign(x)), None)) is not None:
            last = rows.pop()
            rows = [[x - y * row[at] / last[at] for x, y in zip(row, last)] for row in rows]
        if rows:
            return names


def check(is_tied, seed):
    rng = random.Random(seed)
    free, laws, restated = rng.choice(TOPICS + MORE_TOPICS if is_tied else TOPICS)
    free, laws, restated = free.split(), laws.split("; "), restated.split("; ")
    point = solution(free, laws, rng)
    if is_tied:
        known = tied_letters(free, laws, point, rng)
        wanted = rng.choice(sorted(set(point) - set(known)))
    else:
        wanted, *known = rng.sample(sorted(point), len(free) + rng.randint(0, 2))
    share = rng.choice([0, 0.3, 1])
    assumptions = [f"assume {name} > 0" for name in point if rng.random() < share]
    lines = rng.sample(laws + restated, len(laws + restated)) + assumptions

    run = ask(lines, known, wanted)
    if run.stdout.startswith("No formula"):
        plain = ask([line for line in lines if line not in restated], known, wanted)
        is_right = plain.returncode == 1 or not gives(Answer(plain.stdout, wanted), wanted, point)
        fault = "it's only found without the restated laws"
    else:
        is_right = run.returncode == 0 and gives(Answer(run.stdout, wanted), wanted, point)
        fault = "the solution isn't given"
    assert is_right, "\n".join([f"{wanted} from {','.join(known)}: {fault}", *lines, "", run.stdout + run.stderr])
    if run.returncode == 0:
        yield "formula when tied" if is_tied else "formula"


if __name__ == "__main__":
    trials.run(check, trials.cases([(False, 3000), (True, 3000)]), AT_LEAST)
