"""Says how a figure should read, and checks that one which is solved again isn't a guess."""
import decimal
import re
from decimal import Decimal

from .arithmetic import holds, sign
from .model import System


def rounded(x, digits):
    """Rounding to 80 digits first keeps an exact half from looking like a little less."""
    if sign(x) == 0:
        return "0"
    x = decimal.Context(digits, decimal.ROUND_HALF_UP).normalize(decimal.Context(80).plus(x))
    return f"{x:f}" if Decimal("0.001") <= x.copy_abs() < 10**6 else f"{x:e}".replace("+", "")


ODD_VALUES = [f"{n}/101" for size in [7, 37, 137, 1009] for n in [size, -size]]


def check_settled(line, equations, assumptions, known, wanted):
    """Where the `if` lines of a figure that's solved again hold, the sheet has to allow only a few values."""
    conditions = assumptions + line.ifs
    sides = [re.split(" (?:!=|<|>) ", each) for each in conditions if "sqrt" not in each]
    nonzero = ["{} - ({})".format(*each) for each in sides if len(each) == 2]
    if not System(equations, known, nonzero).leaves_open(wanted):
        return "settled figure"

    # The model's algebra knows nothing of signs, so those are left to a search for another solution.
    for odd in ODD_VALUES:
        for point in System([*equations, f"{wanted} = {odd}"], known, nonzero).solutions():
            assert not all(holds(each, point) for each in conditions), f"{line.text} is a guess, since {odd} fits too"
    return "figure that only signs settle"
