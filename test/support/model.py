"""Solves a sheet whose known letters are given numbers, by a method that the program doesn't use.

It takes a Gröbner basis, finds from it the polynomial that each unknown obeys, and tries every
combination of their real roots. So it has no trouble with high powers or tangled lines.
model_cases.py tries it on sheets whose solutions are known.
"""
import itertools
from decimal import Decimal
from fractions import Fraction
from operator import add, ge, sub

from .arithmetic import holds, letters, value

# Giving up goes by work and not by time, so that every machine checks the same sheets.
MOST_WORK = 500_000


class TooHard(Exception):
    pass


# A polynomial is a dict from a tuple of exponents to a coefficient that isn't zero.
def plus(p, q):
    total = dict(p)
    for powers, coefficient in q.items():
        total[powers] = total.get(powers, 0) + coefficient
        if not total[powers]:
            del total[powers]
    return total


def times_term(p, powers, coefficient):
    return {tuple(map(add, each, powers)): c * coefficient for each, c in p.items()}


def times(p, q):
    total = {}
    for powers, coefficient in q.items():
        total = plus(total, times_term(p, powers, coefficient))
    return total


def order(powers):
    return sum(powers), [-exponent for exponent in powers]


def leading(p):
    return max(p, key=order)


class Ratio:
    """One polynomial over another. Nothing is ever cancelled."""

    def __init__(self, top, bottom):
        self.top, self.bottom = top, bottom

    def __add__(self, other):
        top = plus(times(self.top, other.bottom), times(other.top, self.bottom))
        return Ratio(top, times(self.bottom, other.bottom))

    def __neg__(self):
        return Ratio({powers: -c for powers, c in self.top.items()}, self.bottom)

    def __sub__(self, other):
        return self + -other

    def __mul__(self, other):
        return Ratio(times(self.top, other.top), times(self.bottom, other.bottom))

    def __truediv__(self, other):
        return self * Ratio(other.bottom, other.top)

    def __pow__(self, exponent):
        return self if exponent == 1 else self * self ** (exponent - 1)


class System:
    """What some equations say of their unknowns, where no divisor and nothing in `nonzero` is zero."""

    def __init__(self, equations, known, nonzero=()):
        self.unknowns = sorted(letters(" ".join([*equations, *nonzero])) - set(known))
        self.known, self.work = known, 0
        self.statements = [*equations, *(f"{each} != 0" for each in nonzero)]
        self.constant = (0,) * (len(self.unknowns) + 1)
        one = {self.constant: Fraction(1)}
        point = {name: Ratio({self.power(at): Fraction(1)}, one) for at, name in enumerate(self.unknowns)}
        divisors = []

        def number(x):
            return x if isinstance(x, Ratio) else Ratio({self.constant: Fraction(x)} if x else {}, one)

        def divisor(x):
            if x.top not in divisors:
                divisors.append(x.top)
            return x

        zeros = ["{} - ({})".format(*each.split(" = ")) for each in equations]
        zeros += [f"0/({each})" for each in nonzero]
        self.tops = [value(each, {**known, **point}, number, divisor=divisor).top for each in zeros]

        # One more letter is the reciprocal of all the divisors, which keeps them from being zero.
        product = {self.power(len(self.unknowns)): Fraction(-1)}
        for each in divisors:
            product = times(product, each)
        self.basis = self.completed(self.tops + [plus(product, one)])

    def power(self, at):
        return tuple(int(each == at) for each in range(len(self.constant)))

    def spend(self, p, scale):
        self.work += len(p) * (1 + scale.denominator.bit_length() // 200)
        if self.work > MOST_WORK:
            raise TooHard

    def remainder(self, p, basis):
        rest = {}
        while p:
            top = leading(p)
            for lead, other in basis:
                if all(map(ge, top, lead)):
                    self.spend(other, p[top])
                    p = plus(p, times_term(other, tuple(map(sub, top, lead)), -p[top]))
                    break
            else:
                rest[top] = p[top]
                p = plus(p, {top: -p[top]})
        return rest

    def completed(self, polynomials, basis=()):
        """Buchberger's algorithm. A basis has each polynomial after its leading powers."""
        basis, pairs = list(basis), {}

        def include(p):
            if p := self.remainder(p, basis):
                lead = leading(p)
                for at, (other, _) in enumerate(basis):
                    if any(map(min, lead, other)):
                        pairs[frozenset([at, len(basis)])] = tuple(map(max, lead, other))
                basis.append((lead, times_term(p, self.constant, 1 / p[lead])))

        for p in polynomials:
            include(p)
        while pairs:
            pair = min(pairs, key=lambda each: sum(pairs[each]))
            both = pairs.pop(pair)
            between = [at for at, (lead, _) in enumerate(basis) if at not in pair and all(map(ge, both, lead))]
            if not any(all(frozenset([at, end]) not in pairs for end in pair) for at in between):
                ends = zip((basis[at] for at in sorted(pair)), [1, -1])
                include(plus(*(times_term(p, tuple(map(sub, both, lead)), by) for (lead, p), by in ends)))
        return basis

    def fixing(self, at, number, basis):
        equation = plus({self.power(at): Fraction(1)}, {self.constant: -Fraction(number)})
        return self.completed([equation], basis)

    def is_impossible(self, basis=None):
        return any(lead == self.constant for lead, _ in basis or self.basis)

    def free_letters(self, basis):
        return [at for at in range(len(self.constant)) if all(lead[at] < sum(lead) for lead, _ in basis)]

    def is_finite(self):
        return not self.free_letters(self.basis)

    def leaves_open(self, name):
        """A letter can take either a few values or nearly all, so one odd value tells which."""
        return name not in self.unknowns or not self.is_impossible(
            self.fixing(self.unknowns.index(name), Fraction(1009, 101), self.basis)
        )

    def letters_that_matter(self):
        """Returns the letters whose values can't be changed freely. This is for a single equation."""

        def is_spare(at):
            slices = {}
            for powers, coefficient in self.tops[0].items():
                slices.setdefault(powers[at], {})[powers[:at] + (0,) + powers[at + 1 :]] = coefficient
            return not any(self.remainder(each, self.basis) for each in slices.values())

        return {name for at, name in enumerate(self.unknowns) if not is_spare(at)}

    def polynomial_of(self, name, basis=None):
        """Returns the lowest polynomial that a letter obeys, if it isn't open, from its constant up."""
        basis, letter = basis or self.basis, self.power(self.unknowns.index(name))
        rows, power = [], {self.constant: Fraction(1)}
        for degree in itertools.count():
            power = self.remainder(power, basis)
            rest, recipe = power, {(degree,): Fraction(1)}
            for lead, row, made_of in rows:
                if lead in rest:
                    scale = -rest[lead] / row[lead]
                    self.spend(row, scale)
                    rest = plus(rest, times_term(row, self.constant, scale))
                    recipe = plus(recipe, times_term(made_of, (0,), scale))
            if not rest:
                return [recipe.get((each,), Fraction(0)) for each in range(degree + 1)]
            rows.append((leading(rest), rest, recipe))
            power = times_term(power, letter, 1)

    def solutions(self, basis=None):
        """Returns all of the real solutions if the system is finite, and otherwise some of them."""
        basis = basis or self.basis
        if free := self.free_letters(basis):
            return [point for n in [0, 1, -2, 11] for point in self.solutions(self.fixing(free[0], n, basis))]
        choices = [real_roots(self.polynomial_of(name, basis)) for name in self.unknowns]
        points = [{**self.known, **dict(zip(self.unknowns, each))} for each in itertools.product(*choices)]
        return [point for point in points if all(holds(each, point) for each in self.statements)]


# From here on, a polynomial has one letter, and is a list of coefficients from its constant up.
def divided(p, q):
    quotient, rest = [], list(p)
    while len(rest) >= len(q):
        quotient.insert(0, rest[-1] / q[-1])
        for at, coefficient in enumerate(q, len(rest) - len(q)):
            rest[at] -= quotient[0] * coefficient
        rest.pop()
    while rest and not rest[-1]:
        rest.pop()
    return quotient, rest


def derivative(p):
    return [exponent * coefficient for exponent, coefficient in enumerate(p)][1:]


def height(p, x):
    total = 0
    for coefficient in reversed(p):
        total = total * x + coefficient
    return total


def real_roots(p):
    """Closes in on each root by Sturm's theorem, and then polishes it by Newton's method."""
    if len(p) == 1:
        return []
    chain = [p, derivative(p)]
    while rest := divided(chain[-2], chain[-1])[1]:
        chain.append([-c / abs(rest[-1]) for c in rest])
    chain = [[Decimal(c.numerator) / c.denominator for c in divided(each, chain[-1])[0]] for each in chain]
    simple, slope = chain[0], derivative(chain[0])  # This has each root just once.

    def changes(x):
        signs = [y > 0 for each in chain if (y := height(each, x))]
        return sum(a != b for a, b in zip(signs, signs[1:]))

    def between(low, high):
        count = changes(low) - changes(high)
        if count != 1:
            return between(low, (low + high) / 2) + between((low + high) / 2, high) if count else []
        if not simple[0] and low < 0 < high:
            return [Decimal(0)]
        rises, width = height(simple, high) > 0, high - low
        while high - low > min(abs(high), width) * Decimal("1e-25") and len(simple) > 2:
            middle = (low + high) / 2
            low, high = (low, middle) if (height(simple, middle) > 0) == rises else (middle, high)
        for _ in range(8):
            low -= height(simple, low) / height(slope, low)
        return [low]

    # The ends are lopsided, so that halving never lands on a root.
    bound = 1 + max(abs(c / simple[-1]) for c in simple)
    return between(-bound * Decimal("1.0000123456789"), bound * Decimal("1.1098765432101"))
