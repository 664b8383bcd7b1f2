"""Random sheets, each of which is made to be true at a planted point."""
import random
from fractions import Fraction

from .arithmetic import RELATIONS, holds, letters, sign, value


class Sheet:
    """One sheet of a kind. Each kind is a function below."""

    def __init__(self, kind, seed):
        self.rng = random.Random(seed)
        self.point, self.known, equations, assumptions = kind(self.rng)
        self.equations, self.divisors = map(list, zip(*equations))
        self.letters = letters(" ".join(self.equations))
        self.assumptions = [each for each in assumptions if letters(each) <= self.letters]
        self.lines = self.equations + [f"assume {each}" for each in self.assumptions]

        # The planted values are full of coincidences, and the ordinary ones are meant to have none.
        self.planted = {name: self.point[name] for name in self.known}
        sizes = self.rng.sample([13, 29, 47, 71], len(self.known))
        self.ordinary = {name: size * self.rng.choice([-1, 1]) for name, size in zip(self.known, sizes)}
        alike = {name: abs(x) * (sign(self.point[name]) or 1) for name, x in self.ordinary.items()}
        self.trials = [self.planted, alike, self.ordinary] if self.known else [{}]

    def allows(self, point):
        """Says whether a point meets the assumptions, with planted values for any letters that it lacks."""
        return all(holds(each, {**self.point, **point}) for each in self.assumptions)


def random_formula(rng, names, size, divisors):
    if size == 1:
        return rng.choice(names) + rng.choice(["", "", "", "^2"])
    cut = rng.randrange(1, size)
    left = random_formula(rng, names, cut, divisors)
    right = random_formula(rng, names + ["2"], size - cut, divisors)
    operator = rng.choice(["+", "-", "*", "*", "/"])
    if operator == "/":
        divisors.append(right)
    return f"({left} {operator} {right})"


def random_sheet(rng):
    """Returns the planted point, the known names, the equations with their divisors, and more."""
    unknown = ["x", "y", "z"][: rng.randint(1, 3)]
    known = ["a", "b", "c"][: rng.randint(0, 3)]
    point = {name: rng.choice([-3, -2, -1, 0, 1, 2, 3, 5, 7]) for name in unknown + known}
    equations, count = [], len(unknown) + rng.choice([-1, 0, 0, 0, 0, 1])
    while len(equations) < max(count, 1):
        divisors = []
        names = unknown * 2 + known
        left = random_formula(rng, names, rng.randint(1, 4), divisors)
        right = random_formula(rng, names, rng.randint(1, 2), divisors)
        gap = value(f"{left} - {right}", point, Fraction)
        if gap is not None:
            equations.append((f"{left} = {right} + ({gap})", divisors))
    assumptions = [
        f"{rng.choice(unknown + known)} {rng.choice(list(RELATIONS)[:5])} {rng.choice(['0', '0', '1'] + known)}"
        for _ in range(rng.choice([0, 0, 2, 5]))
    ]
    return point, known, equations, [each for each in assumptions if holds(each, point)]


def textbook_sheet(rng):
    """Like random_sheet, but most lines are products of powers, as a textbook's are."""
    unknown, known = ["x", "y", "z", "w"][: rng.randint(2, 4)], ["a", "b", "c"]
    point = {name: rng.choice([-2, -1, 1, 2, 3]) for name in unknown + known}
    equations = []
    for _ in range(len(unknown) + rng.choice([-1, 0, 0, 0, 0, 0, 1])):
        names = rng.sample(unknown, rng.randint(1, min(3, len(unknown)))) + [rng.choice(known)]
        powers = [name + rng.choice(["", "", "", "", "^2", "^2", "^3", "^4"]) for name in names]
        left, *above = rng.sample(powers, len(powers))
        divisors = [above.pop()] if len(above) > 1 and rng.random() < 0.5 else []
        right = "/".join(["*".join(above)] + divisors)
        if rng.random() < 0.15:
            right = f"({right} + {rng.choice(unknown + known)}^2 + 1/7)"
        scale = value(f"{left}/({right})", point, Fraction)
        equations.append((f"{left} = ({scale})*{right}", divisors))
    assumptions = [f"{name} > 0" for name in point if point[name] > 0 and rng.random() < 0.2]
    return point, known, equations, assumptions


def chain_sheet(rng):
    """Each line gives one more letter from high powers of earlier ones, as in the flow through a pipe."""
    unknown, known = ["w", "z", "y", "x"][rng.randint(0, 2) :], ["a", "b", "c"]
    point = {name: rng.choice([-2, -1, 1, 2, 3]) for name in unknown + known}
    equations = []
    for at, name in enumerate(unknown):
        left = name + rng.choice(["", "", "^2"] if at else ["^2", "^2", f"^2 + {name}/5"])
        earlier = rng.sample(unknown[:at], min(at, rng.randint(1, 2)))
        powers = [each + rng.choice(["", "^2", "^3", "^3"]) for each in earlier]
        divisors = [powers.pop()] if powers and rng.random() < 0.5 else []
        right = "/".join(["*".join([rng.choice(known)] + powers)] + divisors)
        if at and rng.random() < 0.5:
            right = f"({right} + {rng.choice(earlier)}^4/7)"
        scale = value(f"({left})/({right})", point, Fraction)
        equations.append((f"{left} = ({scale})*{right}", divisors))
    rng.shuffle(equations)
    assumptions = [
        f"{name} {'>' if point[name] > 0 else '<'}{rng.choice(['', '', '='])} 0"
        for name in point
        if rng.random() < (0.6 if name == unknown[0] else 0.15)
    ]
    return point, known, equations, assumptions


def factored_sheet(rng):
    """Many lines have an unknown factor on both sides, so there are roots where that factor is zero."""
    unknown, known = ["x", "y", "z", "w"][: rng.randint(2, 4)], ["a", "b"]
    point = {name: rng.choice([-2, -1, 0, 1, 2, 3]) for name in unknown + known}
    equations = []
    for _ in range(len(unknown) - rng.randint(0, 1)):
        first, second = rng.sample(unknown, 2)
        left = first + rng.choice(["", "", "^2", "^3"])
        right = rng.choice(known) + rng.choice(["", f"*{second}", f" + {second}", f" + {second}^2"])
        right += f" + ({value(f'{left} - ({right})', point, Fraction)})"
        factor = rng.choice([second, second, f"({second} - {rng.choice([first] + known)})"])
        equations.append((rng.choice([f"{left} = {right}", f"{factor}*{left} = {factor}*({right})"]), []))
    assumptions = [f"{name} {rng.choice(list(RELATIONS)[:5])} 0" for name in point if rng.random() < 0.3]
    return point, known, equations, [each for each in assumptions if holds(each, point)]


def pipe_sheet(rng):
    """A letter with two roots has to be found first, as a pipe's diameter does, and one is assumed away."""
    point = {name: rng.choice([-2, -1, 1, 2, 3]) for name in "xyzwabc"}
    sides = [
        (rng.choice(["w^2", "w^2", "w^2*b", "w^2 + w/5"]), "a", []),
        ("x", rng.choice(["y*w", "b*y*w"] * 3 + ["w*y^2", "w*y^3"]), []),
        ("z", rng.choice(["1", "b", "w"]), [rng.choice(["x", "x", "x^2"])]),
        ("c", rng.choice(["z*y^2"] * 4 + ["z*y^3", "z*y^4"]), [rng.choice(["w", "w", "w^2", "w^3"])]),
    ]
    equations = []
    for left, above, divisors in rng.sample(sides, len(sides)):
        right = "/".join([above] + divisors)
        equations.append((f"{left} = ({value(f'({left})/({right})', point, Fraction)})*{right}", divisors))
    assumed = [name for name in point if name == "w" or rng.random() < 0.1]
    return point, ["a", "b", "c"], equations, [f"{name} {'>' if point[name] > 0 else '<'} 0" for name in assumed]


def quadratic_sheet(rng):
    """One quadratic, whose roots are often equal, and many assumptions that may exclude one."""
    point = {name: rng.choice([-2, -1, 0, 1, 2, 3]) for name in "xyabc"}
    center = rng.choice(["0", "a", "-b", "a + b", "a*b"])
    point["y"] = int(value(center, point)) + rng.choice([-3, -1, 0, 0, 2])
    left = rng.choice(["{0}", "a*({0})", "c*({0})"]).format(f"y^2 - 2*({center})*y")
    sides = [(left, rng.choice(["c", "b*c", "c^2", "a - c"])), ("x", rng.choice(["y", "y", "a*y", "b - y"]))]
    equations = [(f"{one} = {other} + ({value(f'{one} - ({other})', point, Fraction)})", []) for one, other in sides]
    compared = [("y", center), ("y", center), ("x", "0"), ("y", "0"), ("a", "0"), ("b", "0"), ("c", "0"), ("a", "c")]
    assumptions = [f"{one} {rng.choice(['>=', '<=', '>', '<'])} {other}" for one, other in compared]
    return point, ["a", "b", "c"], equations, [each for each in assumptions if holds(each, point)]


def cubic_sheet(rng):
    """x is cubed, and the way round that is to find y first, by dividing by something with x in it."""
    point = {name: rng.choice([-2, -1, 1, 2, 3]) for name in "xyab"}
    factor = rng.choice(["x", "(x - 1)", "(x + 2)", "(x - b)", "(x + a)"])
    square = rng.choice(["x^2", "x^2", "x^2 + x", "x^2 - b*x"])
    sides = [(square, rng.choice(["a", "a^2", "4"])), (square, rng.choice(["y", "b*y", "y - a"]))]
    first, second = (f"{other} + ({value(f'{one} - ({other})', point, Fraction)})" for one, other in sides)
    equations = [(f"{factor}*({square}) = {factor}*({first})", []), (f"{square} = {second}", [])]
    assumptions = [f"{name} {rng.choice(['>', '<', '!='])} 0" for name in point if rng.random() < 0.3]
    return point, ["a", "b"], rng.sample(equations, 2), [each for each in assumptions if holds(each, point)]


def nested_sheet(rng):
    """z is found first and has a root that's assumed away. y is then a root of a root, and another line picks its sign."""
    point = {"a": rng.choice([-2, -1, 1, 2, 3]), "z": rng.choice([-3, -2, -1, 1, 2, 3])}
    tied = rng.choice(["z", "z", "2*z", "z + 1", "-z", "3 - z"])
    point["y"] = int(value(tied, point))
    square, other = rng.choice(["a + z", "a - z", "2*a + 3*z"]), rng.choice(["a + z^2", "a + z^2", "a*z", "z^2"])
    power = rng.choice(["y^3", "y^3", "y^3 + z", "y^3*z"])
    point["x"] = int(value(power, point))
    equations = [
        f"x = {power}",
        f"y^2 = {square} + ({value(f'y^2 - ({square})', point, Fraction)})",
        f"({tied} - y)*y^2 = ({tied} - y)*({other} + ({rng.randint(-2, 2)}))",
    ]
    assumptions = [f"z {'>' if point['z'] > 0 else '<'} 0"]
    return point, ["a"], [(each, []) for each in rng.sample(equations, 3)], assumptions


def power_sheet(rng):
    """Sums of known letters stand to high powers and low ones. They're often related, or zero."""
    point = {name: rng.choice([-2, -1, 0, 1, 1, 2]) for name in "xyab"}
    sums = rng.sample(["a + b", "b + a", "a - b", "b - a", "2*a + 2*b", "a^2 - b^2", "a + 1", "1 + a/2"], 2)
    equations = []
    for name, other in [("x", "y"), ("y", "x")][: rng.randint(1, 2)]:
        first, second, third = (f"({rng.choice(sums)})^{rng.choice([1, 2, 5, 5, 6])}" for _ in range(3))
        left = rng.choice([name, name, f"{name}^2", f"{name}*({name} - {third})", f"{name}*{other}"])
        left += rng.choice(["", f"*{first}", f"*({first} - {third})"])
        divisors = [third] if rng.random() < 0.3 and value(third, point) else []
        right = "/".join([rng.choice([second, f"a*{second}", f"x*{second}"])] + divisors)
        equations.append((f"{left} = {right} + ({value(f'{left} - {right}', point, Fraction)})", divisors))
    compared = ["x", "x", "a", "b", sums[0], f"({sums[1]})^5"]
    assumptions = [f"{each} {rng.choice(['>', '<', '>='])} 0" for each in compared if rng.random() < 0.5]
    return point, ["a", "b"], equations, [each for each in assumptions if holds(each, point)]


def cancelling_sheet(rng):
    """x is refused for want of z, and the letters in a factor that's divided by may or may not be needed."""
    point = {name: rng.choice([1, 2, 3, 5]) for name in "xyzab"}
    factor = rng.choice(["x", "y", "x*y", "(x + y)", "(y + a)"])
    left, right = rng.choice(["x", "x^2", "x*y", "y", "a"]), rng.choice(["z", "z^2", "b*z", "y*z"])
    right += f" + ({value(f'{left} - {right}', point, Fraction)})"
    return point, ["a", "b"], [(f"{left}*{factor} = ({right})*({factor})^2/({factor})", [factor])], []


def vanishing_sheet(rng):
    """Known letters multiply the highest powers, so a step's divisor is often zero at small values."""
    point = {name: rng.choice([-2, -1, 0, 0, 1, 2, 3]) for name in "xyzabc"}
    unknown, equations = ["x", "y", "z"][: rng.randint(1, 3)], []
    for name in unknown:
        other = rng.choice(unknown)
        scale = rng.choice(["a", "a", "b", "(a - b)", "(a + c)^5", f"({other} - c)"])
        left = f"{scale}*{rng.choice([name, f'{name}^2'])} + {rng.choice([name, other, f'{other}^2', f'c*{other}'])}"
        divisors = [each for each in [rng.choice([other, "b", f"{name} - c"])] if rng.random() < 0.2 and value(each, point)]
        right = "/".join([rng.choice(["b", "c", other])] + [f"({each})" for each in divisors])
        equations.append((f"{left} = {right} + ({value(f'{left} - {right}', point, Fraction)})", divisors))
    compared = [name + rng.choice(["", "", "^2"]) for name in unknown if rng.random() < 0.4]
    assumptions = [f"{each} {rng.choice(list(RELATIONS)[:5])} {rng.choice(['0', '1', 'c'])}" for each in compared]
    return point, ["a", "b", "c"], equations, [each for each in assumptions if holds(each, point)]


# The program's polynomials swell on these tangles of cubes, so they're left to slow/tangles.py.
TANGLES = [(factored_sheet, 81), (factored_sheet, 290)]
