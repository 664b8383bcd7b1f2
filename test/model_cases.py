#!/usr/bin/env python3
"""Tries the model, which the other scripts rely on, on sheets whose solutions are known."""
from support.model import System


def solved(*equations, **known):
    system = System(equations, known)
    assert system.is_finite()
    return [tuple(round(float(point[name]), 6) for name in system.unknowns) for point in system.solutions()]


assert solved("x^2 + y^2 = 25", "(x - 1)^2 + (y - 1)^2 = 13") == [(3, 4), (4, 3)]
assert solved("x^3 = a*x", a=2) == [(-1.414214,), (0,), (1.414214,)]
assert solved("(x - 1)^3*(x + 2)^2*(x^2 + 1) = 0") == [(-2,), (1,)]
assert solved("x^2/(x - 1) = 1/(x - 1)") == [(-1,)]
assert solved("x = a", "u^4 + u^2 = x", a=-1) == solved("x = 1/a", a=0) == solved("x = 1", "x = 2") == []
assert System(["x*y = 0"], {}).leaves_open("x") and not System(["x*y = 0"], {}, ["y"]).leaves_open("x")
assert System(["x = y^2", "y^3 = 2"], {}).polynomial_of("x") == [-4, 0, 0, 1]
assert System(["x*y/y + z - z = u"], {}).letters_that_matter() == {"u", "x"}
assert [float(each["x"]) for each in System(["10^62*x^2 = 1"], {}).solutions()] == [-1e-31, 1e-31]
