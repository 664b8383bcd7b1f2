#!/usr/bin/env python3
"""A number of over a million digits is refused at once, however and wherever it's written. No other is."""
from support.program import ask

LIMIT = 10**6

# Each way of writing a number has the largest n that keeps it within a million digits.
SPELLINGS = [
    (lambda n: f"1e{n}", LIMIT - 1),
    (lambda n: f"9.9E+{n}", LIMIT - 1),
    (lambda n: f"0.001e{n}", LIMIT + 2),
    (lambda n: f"1e-{n}", LIMIT - 1),
    (lambda n: f"1000e-{n}", LIMIT + 2),
    (lambda n: f"2^{n}", 3321928),
    (lambda n: f"(-3)^-{n}", 2095903),
    (lambda n: f"0.5^{n}", 3321928),
    (lambda n: f"(1 + 1)^{n}", 3321928),
    (lambda n: f"(a/10)^{n}", LIMIT - 1),
    (lambda n: f"(a + a)^{n}", 3321928),
    (lambda n: f"(10^1000)^{n}", 999),
    (lambda n: f"1e500000*a*1e{n}", 499999),
    (lambda n: f"1e-500000/1e{n}", 499999),
    (lambda n: f"(5e{n} + 5e{n})", LIMIT - 2),
    (lambda n: f"(a + 1e{n})^2", 499999),
]
PLACES = ["y = {}*a", "{} = y", "y = a/(1 + 0*({}))", "y = ({})^0", "assume y > {}"]


def run(line, *options):
    return ask(["x = a", line, "y = b"], ["a"], "x", *options, seconds=20)


def expect_refusal(done, name):
    assert (done.returncode, done.stdout) == (2, ""), name
    assert name in done.stderr and "too large" in done.stderr, done.stderr[:200]


for spelling, most in SPELLINGS:
    assert run(f"y = {spelling(most)}").returncode == 0, spelling(most)
    for number in map(spelling, [most + 1, 10**9, 10**12]):
        for place in PLACES:
            expect_refusal(run(place.format(number)), "the assumption y > " if "assume" in place else "line 2")
        expect_refusal(run("", "--assume", f"x > {number}"), "the assumption x > ")

assert run("y = " + "9" * LIMIT).returncode == run("y = " + "0" * 2 * LIMIT + "1").returncode == 0
for digits in ["1" + "0" * LIMIT, "0." + "0" * LIMIT + "1", "7" * 20 * LIMIT]:
    expect_refusal(run(f"y = {digits}"), "line 2")
expect_refusal(run("assume y > " + "9" * LIMIT + "*2"), "the assumption y > ")

# Multiplying this out would give such numbers, and these don't.
expect_refusal(run("y = (b + 1)^999999999"), "line 2")
for small in ["0e999999999", "0^999999999999", "(-1)^999999999999", "(2*a/2)^999999999999"]:
    assert run(f"y = {small}").returncode == 0, small
