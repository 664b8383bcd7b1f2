#!/usr/bin/env python3
"""Runs the built program on sheets that are far larger than a technician's."""
from support.printed import figures_section
from support.program import ask


def answer(lines, known, wanted, *options, seconds=None):
    run = ask(lines, known, wanted, *options, seconds=seconds)
    run.check_returncode()
    return run.stdout


def formulas(lines, known, wanted, seconds=None):
    text = answer(lines, known, wanted, seconds=seconds)
    return [line for line in text.split("\n\n")[0].splitlines() if not line.startswith(" ")]


chain = [f"x{i + 1} = x{i} + a" for i in range(1000)]
assert formulas(chain, ["a", "x0"], "x1000") == ["x1000 = x0 + 1000*a"]

# Five equations with a letter for every coefficient. Each determinant has 120 terms.
rows = [" + ".join(f"a{i}{j}*x{j}" for j in range(5)) + f" = b{i}" for i in range(5)]
known = [f"a{i}{j}" for i in range(5) for j in range(5)] + [f"b{i}" for i in range(5)]
[quotient] = formulas(rows, known, "x0")
assert quotient.count(" + ") + quotient.count(" - ") == 2 * 119

# Eight square roots have 256 choices of sign, and only one sum is sure to be negative.
squares = [f"u{i}^2 = a{i}" for i in range(8)] + ["x = " + " + ".join(f"u{i}" for i in range(8))]
known = [f"a{i}" for i in range(8)]
assert len(formulas(squares, known, "x")) == 256
assert len(formulas(squares + ["assume x > 0"], known, "x")) == 255

# A short answer drops the steps for all of those choices, and the case that's ruled out.
short = answer(squares, known, "x", "--assume", "x > 0", "--short")
roots, conditions = short.split("\n\n")
assert roots.count("x = ") == 255 and conditions.startswith("Conditions\n") and "[" not in short

assert formulas(["x*a^1000000000 = b"], ["a", "b"], "x") == ["x = b/a^1000000000"]
assert formulas(["x = " + "(" * 999 + "a" + ")" * 999], ["a"], "x") == ["x = a"]

# Thirty years of weekly interest. This takes well under a second.
assert formulas(["A = P*(1 + r)^1560"], ["A", "r"], "P", seconds=15) == ["P = A/(1 + r)^1560"]

# These take a few milliseconds, as does a power that could never be multiplied out.
assert formulas(["A = P*(1 + r/365)^3650"], ["A", "r"], "P", seconds=5) == ["P = A/(1 + r/365)^3650"]
for power in ["(r + 2)^1200*(r + 1)^2", "(r + 2)^999999999999"]:
    assert formulas([f"x = {power}"], ["r"], "x", seconds=5) == [f"x = {power}"]

# The present value of thirty years of monthly payments, and a hundred accounts with their own rates.
payments = " + ".join(f"c/(1 + r)^{month}" for month in range(1, 361))
[payment] = formulas([f"v = {payments}"], ["v", "r"], "c", seconds=30)
assert len(payment) < len(payments)
rates = [f"r{i}" for i in range(100)]
accounts = " + ".join(f"(1 + {rate})^360" for rate in rates)
assert formulas([f"x = {accounts}", "assume x > 0"], rates, "x", seconds=30) == [f"x = {accounts}"]

# A high power of a sum is as quick wherever it stands, and comes back out whole.
for power in ["(r + 1)^1200", "(r - f)^1200", "(r + 1)^800*(f + 1)"]:
    assert formulas([f"x = {power}"], ["r", "f"], "x", seconds=15) == [f"x = {power}"]
    assert formulas([f"x*{power} = a"], ["a", "r", "f"], "x", seconds=15)[0].count(power) == 1
    assert formulas([f"x^2 = a*{power}"], ["a", "r", "f"], "x", seconds=15)[0] == f"x = sqrt(a*{power})"
    assert formulas(["x = a + r + f", f"assume {power} > 0"], ["a", "r", "f"], "x", seconds=15) == ["x = a + r + f"]


def figures(lines, known, wanted, seconds):
    run = ask(lines, [known], wanted, seconds=seconds)
    return run.stderr or [line.strip() for line in figures_section(run.stdout).splitlines()]


# These take a few milliseconds, and are promised in under a second.
assert figures(["A = P*(1 + r/365)^3650"], "P=1000,r=0.05", "A", 1) == ["A = 1648.66"]
assert figures(["A = P*(1 + r/365)^3650"], "A=1000,r=0.05+1e-100", "P", 1) == ["P = 606.551"]

# Values and working may go right up to a million digits, however many more a close call takes.
assert figures(["x = a^999999"], "a=10", "x", 15) == ["x = 1e999999"]
assert figures(["x = a + b"], "a=1e-999999,b=1e-999999", "x", 15) == ["x = 2e-999999"]
motion = ["s = u*t + a*t^2/2", "assume t > 0"]
assert figures(motion, "s=10,u=3,a=1e-999990", "t", 60) == ["t = 3.33333", "no figure: t > 0 fails"]
for line, known in [("x = a^1000000", "a=10"), ("x = a*b", "a=1e-500000,b=1e-500000"), ("x = a", "a=1e1000000")]:
    assert "too large" in figures([line], known, "x", 15), line

# The sum is zero for eight choices of sign, though no two square roots are the same.
values = ",".join(f"a{i}={n}" for i, n in enumerate([2, 8, 18, 3, 12, 27, 5, 20]))
cancelling = squares[:-1] + ["x = u0 + u1 + u2 + u3 + u4 + u5 + 2*u6 + u7"]
assert figures(cancelling, values, "x", 60).count("x = 0") == 8
assert figures(chain[:300] + ["a*x^2 + x = x300"], "a=0,x0=2", "x", 60)[-1] == "x = 2  [solved again]"

# A loan's rate may come from another line, and its formula is as short as on one.
loan = "M = P*i/(1 - (1 + i)^-360)"
for rate, values in [("(r + m)/12", "r=0.04,m=0.01"), ("r/12", "r=0.05")]:
    assert figures([f"i = {rate}", loan], f"P=200000,{values}", "M", 1) == ["M = 1073.64"]
    [payment] = formulas([f"i = {rate}", loan], ["P", "r", "m"], "M", seconds=1)
    assert len(payment) < 200

# Growth over many years takes under a second, whichever end is known, on one line or on many.
for years, seconds, values in [(20, 1, ["672.971", "1485.95"]), (60, 10, ["304.782", "3281.03"])]:
    growth = ["A = P*" + "*".join(f"(1 + r{i})" for i in range(years))]
    rates = ",".join(f"r{i}=0.02" for i in range(years))
    assert figures(growth, f"A=1000,{rates}", "P", seconds) == [f"P = {values[0]}"]
    assert figures(growth, f"P=1000,{rates}", "A", seconds) == [f"A = {values[1]}"]
for count, seconds, value in [(16, 1, "1381.6"), (60, 10, "3360.74")]:
    stages = [f"N{i + 1} = N{i}*(1 - p{i + 1})" for i in range(count)]
    losses = ",".join(f"p{i + 1}=0.02" for i in range(count))
    assert figures(stages, f"N{count}=1000,{losses}", "N0", seconds) == [f"N0 = {value}"]
