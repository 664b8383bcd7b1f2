"""Runs a script's check on each of its seeds, and sums up.

The gate uses each script's usual seeds. To try others, give the script the arguments FIRST_SEED COUNT.
"""
import contextlib
import functools
import sys
from collections import Counter
from multiprocessing import Pool


def seeds(usual_count):
    first, count = map(int, sys.argv[1:] or [0, usual_count])
    return range(first, first + count)


def cases(kinds):
    """Pairs each kind with each of its seeds. `kinds` has each with its usual count."""
    return [(kind, seed) for kind, usual_count in kinds for seed in seeds(usual_count)]


@contextlib.contextmanager
def about(*lines):
    """Adds these lines to the message of any check that fails."""
    try:
        yield
    except AssertionError as failure:
        raise AssertionError("\n".join([str(failure), *lines])) from None


def name_of(case):
    return " ".join(getattr(part, "__name__", repr(part)) for part in case)


def outcome(check, case):
    seen = Counter()
    try:
        seen.update(check(*case) or [])
    except AssertionError as failure:
        return seen, f"{name_of(case)}: {failure}"
    return seen, None


def run(check, drawn, at_least={}, at_most={}):
    """Calls `check` with each tuple in `drawn`, and exits with 1 if anything fails.

    A check fails by an assertion. It may also yield a name for each thing that it sees. `at_least` and
    `at_most` bound how often those are seen, but only for the usual seeds.
    """
    with Pool(4) as pool:
        results = pool.map(functools.partial(outcome, check), drawn, 5)
    total = sum((seen for seen, _ in results), Counter())
    failures = [failure for _, failure in results if failure]
    summary = f"{len(failures)} of {len(drawn)} failed"
    if not sys.argv[1:]:
        failures += [f"too few: {name}" for name, least in at_least.items() if total[name] < least]
        for name in [name for name, most in at_most.items() if total[name] > most]:
            where = [name_of(case) for case, (seen, _) in zip(drawn, results) if seen[name]]
            failures.append(f"too many: {name}, as in {', '.join(where[:20])}")
    print(*failures, dict(total), summary, sep="\n")
    sys.exit(bool(failures))
