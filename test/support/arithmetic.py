"""Works out printed formulas at a point, to 400 digits."""
import ast
import decimal
import functools
import re
from decimal import Decimal

decimal.getcontext().prec = 400
TINY = Decimal("1e-90")
RELATIONS = {">=": {0, 1}, "<=": {-1, 0}, "!=": {-1, 1}, ">": {1}, "<": {-1}, "=": {0}}


def sign(x):
    return 0 if abs(x) < TINY else 1 if x > 0 else -1


def sqrt(x):
    return Decimal(0) if abs(x) < TINY**4 else x.sqrt()


def divisor(x):
    """Rounding can leave a little of a divisor that's really zero."""
    if isinstance(x, Decimal) and abs(x) < TINY**3:
        raise ZeroDivisionError
    return x


@functools.lru_cache(maxsize=10_000)
def compiled(text):
    tree = ast.parse(re.sub(r"(?<![\w^])\d+", r"number(\g<0>)", text).replace("^", "**"), mode="eval")
    for node in ast.walk(tree):
        if isinstance(node, ast.BinOp) and isinstance(node.op, ast.Div):
            node.right = ast.Call(ast.Name("divisor", ast.Load()), [node.right], [])
    return compile(ast.fix_missing_locations(tree), "formula", "eval")


def value(text, point, number=Decimal, root=sqrt, divisor=divisor):
    """Returns None where the formula divides by zero or takes the root of a negative."""
    names = {name: number(x) for name, x in point.items()}
    try:
        return eval(compiled(text), {"number": number, "sqrt": root, "divisor": divisor}, names)
    except ArithmeticError:
        return None


def holds(comparison, point):
    left, relation, right = re.split(r" (>=|<=|!=|>|<|=) ", comparison)
    difference = value(f"{left} - ({right})", point)
    return difference is not None and sign(difference) in RELATIONS[relation]


def letters(text):
    return set(re.findall(r"[a-z]+", text)) - {"sqrt"}
