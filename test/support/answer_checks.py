"""Checks a printed answer to a random sheet against the sheet's solutions by model.py.

The checks share no code with the program.
"""
import functools
import itertools
import re

from .arithmetic import holds, letters, sign, sqrt, value
from .model import System, TooHard
from .printed import Answer
from .program import ask
from .sheets import Sheet
from .trials import about

LEFT_OPEN = "no way was found to solve this case"


def shown(point):
    return {name: float(x) for name, x in point.items()}


def is_listed(divisor, listed, rng):
    """Says whether some listed divisor is a fixed multiple of this one."""
    names = letters(" ".join(listed + [divisor]))
    points = [{name: rng.randint(1000, 9999) for name in sorted(names)} for _ in range(2)]
    for other in listed + ["1"]:
        ratio = f"({divisor})/({other})"
        first, second = (value(ratio, point, root=lambda x: sqrt(abs(x))) for point in points)
        if other == divisor or (None not in (first, second) and sign(first / second - 1) == 0):
            return True
    return False


def is_same(formula, other, rng):
    point = {name: rng.randint(1000, 9999) for name in sorted(letters(f"{formula} {other}"))}
    return sign(value(f"{formula} - ({other})", point, root=lambda x: sqrt(abs(x)))) == 0


def all_hold(conditions, point):
    """Passes over a condition about a letter that the point lacks."""
    return all(holds(each.text, point) for each in conditions if letters(each.text) <= set(point))


def gives(answer, name, point):
    return any(holds(f"{name} = {root.formula}", point) and all_hold(root.conditions, point) for root in answer.roots)


def check_one_line_away(sheet, seconds):
    """x isn't refused if a user could get it by asking for a line's other unknowns, and then for x."""

    @functools.cache
    def answer_to(lines, known, name):
        run = ask(lines, known, name, seconds=seconds)
        return run.returncode == 0 and Answer(run.stdout, name)

    for line in sheet.equations:
        others = sorted(letters(line) - {"x", *sheet.known})
        questions = [((line,), (*sheet.known, *others), "x")]
        questions += [(tuple(sheet.lines), tuple(sheet.known), name) for name in others]
        if all(answer_to(*each) for each in questions):
            points = [point for known in sheet.trials for point in System(sheet.equations, known).solutions()]
            for point in filter(sheet.allows, [sheet.point] + points):
                assert not all(gives(answer_to(*each), each[2], point) for each in questions), f"{line} gives x"


def check_needs(sheet, reasons):
    """A refusal says of just the right lines that x cancels, that they need other letters, or that they're no use."""
    expected = []
    for number, line in enumerate(sheet.equations, 1):
        unknowns = letters(line) - set(sheet.known)
        if "x" in unknowns:
            needed = System([line], sheet.ordinary).letters_that_matter()
            if "x" not in needed:
                expected.append(f"  It cancels out of line {number}.")
            elif needed != {"x"}:
                expected.append(f"  Line {number} also needs {', '.join(sorted(needed - {'x'}))}.")
            else:
                expected.append(f"  Line {number} would divide by something that the sheet makes zero.")
    in_order = [re.sub(r"(?<=needs ).*(?=\.)", lambda m: ", ".join(sorted(letters(m[0]))), each) for each in reasons]
    assert in_order == expected, f"the reasons should be {expected}"


def powers_of_x(sheet, nonzero=()):
    """Returns the degree of x's own equation, for each choice of lines that gives it one."""
    for count in range(1, len(sheet.equations) + 1):
        for lines in itertools.combinations(sheet.equations, count):
            system = System(lines, sheet.ordinary, nonzero)
            if not system.is_impossible() and not system.leaves_open("x"):
                yield len(system.polynomial_of("x")) - 1


def check_power(sheet, power):
    """Some lines really do give x to this power, if need be once some factors are cancelled.

    The program may take square roots for other letters first, and each of those halves the power.
    """
    unknowns = sorted(sheet.letters - set(sheet.known))
    factors = unknowns + sorted(set(re.findall(r"\(\w - \w\)", " ".join(sheet.equations))))
    choices = [each for count in range(len(factors) + 1) for each in itertools.combinations(factors, count)]
    before_roots = [power * 2**count for count in range(len(unknowns))]
    is_true = any(found in before_roots for each in choices for found in powers_of_x(sheet, each))
    assert power > 2 and is_true, f"no lines give the power {power}"


def check_refusal(sheet, text, seconds):
    check_one_line_away(sheet, seconds)
    lowest = min(powers_of_x(sheet), default=None)
    verdict = "refused as open" if lowest is None else "refused as too high" if lowest > 2 else "missed"
    heading, *reasons = text.removeprefix("No formula for x: ").splitlines()
    if heading == "no way was found to get it from the known quantities.":
        check_needs(sheet, reasons)
    else:
        power = re.fullmatch(r"it comes out to the power (\d+), and only 1 and 2 can be solved\.", heading)
        assert power and not reasons, "there's no such reason"
        if verdict != "missed":
            check_power(sheet, int(power[1]))
    yield verdict


def lists(conditions, divisors, rng):
    listed = [each.text.removesuffix(" != 0") for each in conditions if each.text.endswith(" != 0")]
    return all(is_listed(divisor, listed, rng) for divisor in divisors)


def check_divisors(sheet, answer):
    """Everything that's divided by is listed, and each root has the divisors of its own case."""

    def divisors(steps):
        written = [each for step in steps if step.line for each in sheet.divisors[step.line - 1]]
        return written + [step.divisor for step in steps if step.divisor]

    def fits(root, ending):
        equations = [each for step in ending.path for each in (step.result, step.supposed) if each]
        values = [each.removeprefix("x = ") for each in equations if each.startswith("x = ") and " or " not in each]
        is_reached = any(is_same(root.formula, each, sheet.rng) for each in values)
        return is_reached and lists(root.conditions, divisors(ending.path), sheet.rng)

    for divisor in divisors(answer.steps.values()):
        assert lists(answer.conditions, [divisor], sheet.rng), f"{divisor} isn't listed"
    endings = [each for each in answer.endings if each.stage == answer.last_stage]
    for root in answer.roots:
        assert any(fits(root, each) for each in endings), f"{root.formula} lacks a divisor of its own"
    for ending in endings:
        assert any(fits(root, ending) for root in answer.roots), f"step {ending.number} has no root"
    for end in answer.ruled_out:
        assert lists(end.conditions, divisors(end.step.path), sheet.rng), f"{end.what} lacks a divisor of its own"


def check_root(root, used, system, solutions):
    """Where a root's conditions hold, the other unknowns have real values that solve its lines."""
    if not all_hold(root.conditions, system.known):
        return
    point = {**system.known, "x": value(root.formula, system.known)}
    assert point["x"] is not None, f"{root.formula} has no value at {system.known}"
    assert all_hold(root.conditions, point), f"a condition on x isn't restated for {root.formula} at {system.known}"
    if any(sign(each["x"] - point["x"]) == 0 for each in solutions):
        yield "true root" if len(system.unknowns) == 1 else "true root among other unknowns"
        return

    # Endless solutions are only sampled, so look for some that have just this x.
    if "sqrt" not in root.formula and System(used + [f"x = {root.formula}"], system.known).solutions():
        yield "true root among other unknowns"
        return

    # Or those that were drawn may all have one of the root's divisors at zero.
    divisors = [each.text[: -len(" != 0")] for each in root.conditions if "divided by in step" in each.origin]
    system = System(used, system.known, [each for each in divisors if "sqrt" not in each])
    if any(sign(each["x"] - point["x"]) == 0 for each in system.solutions()):
        yield "true root among other unknowns"
    else:
        assert not system.is_finite(), f"{root.formula} is a false root at {system.known}"
        yield "unconfirmed root"


def follow(answer, point):
    """Takes a solution through the steps, each of which has to be true if its case is the solution's.

    Returns the steps that it passes, and those that stop it by dividing by zero.
    """
    passed, stopped = set(), []
    for step in answer.steps.values():
        if not passed.issuperset(step.path[:-1]) or (step.supposed and not holds(step.supposed, point)):
            continue
        if step.divisor and not holds(f"{step.divisor} != 0", point):
            stopped.append(step)
            continue
        results = step.result.split(" or ") if step.result else ["0 = 0"]
        assert any(holds(each, point) for each in results), f"step {step.number} is false at {shown(point)}"
        passed.add(step)
    return passed, stopped


def check_solution(answer, point):
    """A solution that the assumptions allow is given, unless its own case divides by zero."""
    passed, stopped = follow(answer, point)
    if gives(answer, "x", point):
        yield "solution given"
        return

    if any(LEFT_OPEN in step.text for step in passed):
        yield "solution in a case that's left open"
        return

    # A divisor is no excuse if the steps go on to try it being zero, unless that takes a coincidence.
    is_special = any("only true for special values" in step.text for step in passed)
    retried = [] if is_special else [step.fork for step in passed]
    assert any(step.number not in retried for step in stopped), f"{shown(point)} is lost"
    yield "solution at a zero divisor"


def check_entries(sheet, answer):
    """What's under "Ruled out" agrees with the steps, and blames only what's really required."""
    steps = [step for step in answer.steps.values() if step.kind == "rule out"]
    assert [end.step for end in answer.ruled_out] == steps, "a case is dropped without being shown"
    for end in answer.ruled_out:
        assert end.step.text == f"Rule this out: {end.reason}", f"{end.what} has two reasons"
        if tried := [step for step in end.step.path if end.what.startswith(f"{step.letter} = ")]:
            assert end.what == tried[-1].supposed, f"{end.what} isn't the root that was tried"
        if broken := re.match(r"it breaks (.*) \(((?:assumed|divided by|left over|for some).*?)\)", end.reason):
            assert broken[1] in [each.text for each in end.conditions], f"{broken[1]} isn't listed"
            assert broken[2] != "assumed" or broken[1] in sheet.assumptions, f"{broken[1]} wasn't assumed"


def check_ruled_out(sheet, answer, end, point):
    """This solution of the lines is in a case that's ruled out, so the reason has to be true of it."""
    where = f"step {end.step.number} at {shown(point)}"
    if "only true for special values" in end.reason:
        cited = answer.steps[int(re.match(r"\((\d+)\)", end.reason)[1])].result
        assert letters(cited) <= set(sheet.known) and not is_same(*cited.split(" = "), sheet.rng), where
        yield "ruled out as a coincidence"
        return

    if LEFT_OPEN in end.reason:
        assert any(step.kind == "zero" for step in end.step.path), f"no divisor is zero in {where}"
        return

    # A real solution disproves any other reason, such as that there's no real root.
    broken = re.match(r"it breaks (.*) \((?:assumed|divided by in step \d+)\)", end.reason)
    everything = {**sheet.point, **point}
    if not all_hold([each for each in end.conditions if not broken or each.text != broken[1]], everything):
        yield "ruled out by another condition"
    elif broken and not holds(broken[1], everything):
        yield "ruled out for its reason"
    else:
        assert "except where it equals the other root" in end.reason, f"nothing rules out {where}"
        quadratic = [step for step in end.step.path if step.kind == "solve"][-1]
        assert all(holds(each, point) for each in quadratic.result.split(" or ")), f"no double root in {where}"
        yield "ruled out as a double root"


def check_forgone(answer, end, solutions, is_finite):
    """The `which rules out` lines give just the values of x that go with the other letter's root."""
    lost = [point for point in solutions if holds(end.what, point)]
    for each in end.forgone:
        if any(holds(each, point) for point in lost):
            yield "true forgone root"
        elif is_finite and lost:
            assert value(each.removeprefix("x = "), lost[0]) is None, f"{each} doesn't go with {shown(lost[0])}"

    others = [each for each in answer.conditions if each.origin == "assumed" and f" {each.text} (" not in end.reason]
    named = end.forgone + [f"x = {root.formula}" for root in answer.roots]
    for point in lost:
        if is_finite and all_hold(others, point) and end.step in follow(answer, point)[0]:
            assert any(holds(each, point) for each in named), f"{end.what} also rules out {shown(point)}"


def check_assumptions(assumptions, answer):
    """Each assumption is a condition, or else it's listed as not checked, once and in order."""
    listed = [each.text for each in answer.conditions]
    expected = [each for each in dict.fromkeys(assumptions) if each not in listed]
    assert answer.unchecked == expected, f"{expected} should be listed as not checked"


def check_answer(sheet, answer):
    assert all(letters(root.formula) <= set(sheet.known) for root in answer.roots), "a formula has an unknown"
    check_assumptions(sheet.assumptions, answer)
    check_divisors(sheet, answer)
    check_entries(sheet, answer)
    if gives(answer, "x", sheet.point):
        yield "found"
    yield from check_solution(answer, sheet.point)
    used = [sheet.equations[line - 1] for line in answer.lines]
    for known in sheet.trials:
        system = System(used, known)
        solutions = system.solutions()
        for root in answer.roots:
            yield from check_root(root, used, system, solutions)
        for point in filter(sheet.allows, solutions):
            yield from check_solution(answer, point)
        for end in answer.ruled_out:
            for point in solutions:
                if end.step in follow(answer, point)[0] and (end.what == "Any value" or holds(end.what, point)):
                    yield from check_ruled_out(sheet, answer, end, point)
            is_on_the_way = end.step.stage < answer.last_stage and "(assumed)" in end.reason and " = " in end.what
            if (end.forgone or is_on_the_way) and known is not sheet.planted:
                yield from check_forgone(answer, end, solutions, system.is_finite())


def check(kind, seed, seconds=60):
    """Asks a sheet of this kind for x, and yields a name for each thing that was checked."""
    sheet = Sheet(kind, seed)
    if "x" not in sheet.letters:
        return
    run = ask(sheet.lines, sheet.known, "x", seconds=seconds)
    with about(f"planted {sheet.point}, knowing {sheet.known}", *sheet.lines, "", run.stdout + run.stderr):
        assert run.returncode == (0 if run.stdout.startswith("x = ") else 1), "the exit code is wrong"
        try:
            if run.stdout.startswith("No formula"):
                yield from check_refusal(sheet, run.stdout, seconds)
            else:
                yield from check_answer(sheet, Answer(run.stdout, "x"))
        except TooHard:
            yield "too hard for the model"
