#!/usr/bin/env python3
"""Draws long products of known sums, written in several ways, which mustn't be multiplied out.

Each answer has to come in seconds, be short, give the right figure and see a factor that's zero.
usage: products.py [FIRST_SEED COUNT]
"""
import functools
import random
import re
from decimal import Decimal

from support import program, trials
from support.answer_checks import follow, gives
from support.arithmetic import value
from support.figure_checks import rounded
from support.printed import Answer, figures_in

ask = functools.partial(program.ask, seconds=20)

# Each factor comes with the r at which it's zero.
FACTORS = [("1 + {r}", "-1"), ("1 - {r}", "1"), ("1 + {r}/100", "-100"), ("2*{r} - b", "b/2"), ("1 + {r}/b", "-b")]


def on_one_line(factors, sizes):
    return ["y = x*" + "*".join(f"({each})" for each in factors)]


def as_divisors(factors, sizes):
    return ["x = y/" + "/".join(f"({each})" for each in factors)]


def in_stages(factors, sizes):
    return [f"{after} = {before}*({each})" for each, before, after in zip(factors, sizes, sizes[1:])]


def in_ratios(factors, sizes):
    return [f"{after}/{before} = {each}" for each, before, after in zip(factors, sizes, sizes[1:])]


def by_name(factors, sizes):
    names = [f"g{size}" for size in sizes[1:]]
    return [f"{name} = {each}" for name, each in zip(names, factors)] + ["y = x*" + "*".join(names)]


def name_for(number):
    return "".join("cdefhijklm"[int(digit)] for digit in f"{number:02}")


def first_figure(lines, point, known, wanted):
    run = ask(lines, program.with_values(known, point), wanted)
    first, *_ = figures_in(run.stdout)
    assert not first.is_again, "its formula has no line under Figures"
    return first.text


def check(seed):
    rng = random.Random(seed)
    count = rng.choice([7, 8, 9, 12, 20, 30])
    rates, sizes = [f"r{name_for(at)}" for at in range(count)], ["x", *(f"n{name_for(at)}" for at in range(1, count)), "y"]
    forms = rng.sample(FACTORS, rng.randint(1, 2))
    drawn = [rng.choice(forms) for _ in rates]
    factors = [form.format(r=rate) for (form, _), rate in zip(drawn, rates)]
    lines = rng.choice([on_one_line, as_divisors, in_stages, in_ratios, by_name])(factors, sizes)
    lines = rng.sample(lines, len(lines)) + [f"assume {name} > 0" for name in ["x", *rates] if rng.random() < 0.2]

    point = {"x": Decimal(7), "b": Decimal(-3), **{rate: Decimal(rng.randint(1, 50)) / 100 for rate in rates}}
    for each, before, after in zip(factors, sizes, sizes[1:]):
        point[f"g{after}"] = value(each, point)
        point[after] = point[before] * point[f"g{after}"]
    wanted = rng.choice(["x", "x", "y", rng.choice(rates)])
    known = [name for name in ["x", "y", "b", *rates] if name != wanted]
    with trials.about(f"for {wanted} in {'; '.join(lines)}"):
        # A step may still multiply out the first few factors.
        text = ask(lines, known, wanted).stdout
        assert max(len(re.findall(" [+-] ", line)) for line in text.splitlines()) < 1000, "it's multiplied out"
        answer = Answer(text, wanted)
        assert count < 9 or len(answer.roots[0].formula) < 50 * count, "its formula is multiplied out"
        assert gives(answer, wanted, point), "the solution isn't given"
        follow(answer, point)
        assert first_figure(lines, point, known, wanted) == f"{wanted} = {rounded(point[wanted], 6)}"
        assert first_figure(lines, {"b": -3}, known, wanted).startswith("no figure: no value for")

        # Where a factor is zero, x could be anything.
        rate, (_, zero) = rng.choice(list(zip(rates, drawn)))
        if wanted == "x" and not any(line.startswith("assume") for line in lines):
            assert first_figure(lines, {**point, rate: value(zero, point), "y": 0}, known, "x").endswith(" fails")
            if not lines[0].startswith("x = y/"):
                assert ask([*lines, f"{rate} = {zero}"], known, "x").returncode == 1, f"{rate} makes a divisor zero"


if __name__ == "__main__":
    trials.run(check, [(seed,) for seed in trials.seeds(100)])
