#!/usr/bin/env python3
"""Asks about random sheets with and without --short, and compares the short answer with a shortened full one.

usage: short.py [FIRST_SEED COUNT]
"""
import re

from support import sheets, trials
from support.printed import conditions_in
from support.program import ask
from support.sheets import Sheet


def without_notes(text):
    return re.sub(r"  \[(?!solved again\]).*\]$", "", text, flags=re.M)


def shortened(full):
    """A short answer ends after Conditions, unless that would hide a divisor, an assumption or why nothing fits."""
    if full.startswith("No formula"):
        return full
    head, heading, unchecked = full.partition("\nSteps\n")[0].partition("\nNot checked\n")
    head, _, ruled_out = head.partition("\nRuled out\n")
    listed = {each.text for each in conditions_in(head)}
    cases = re.findall(r"^  \S.*\n(?:    .*\n)*", ruled_out, re.M)
    if not full.startswith("No real value"):
        cases = [case for case in cases if any(each.text not in listed for each in conditions_in(case))]
    kept = "".join(cases)
    return without_notes(head + (kept and f"\nRuled out\n{kept}")) + heading + unchecked


def check_question(sheet, known):
    full, short = ask(sheet.lines, known, "x"), ask(sheet.lines, known, "x", "--short")
    assert (short.returncode, short.stderr) == (full.returncode, full.stderr), "it ends differently"
    assert short.stdout == shortened(full.stdout), f"it should be\n{shortened(full.stdout)}"
    if short.returncode == 1:
        reasons = r"^No formula for x: .|^  no figure: .|^Ruled out\n  .*, in step \d+: ."
        assert re.search(reasons, short.stdout, re.M), "it doesn't say why there's no answer"

    lines = {line.strip().removeprefix("if ") for line in short.stdout.splitlines()}
    for each in conditions_in(full.stdout):
        assert each.text in lines or each.origin == "solved again", f"{each.text} is lost"

    yield f"exit {short.returncode}"
    yield from (mark for mark in MARKS if mark in short.stdout)
    if "Ruled out" in full.stdout and "Ruled out" not in short.stdout:
        yield "dropped cases"


def check(kind, seed):
    sheet = Sheet(kind, seed)
    values = [f"{name}={sheet.rng.choice([-1, 0, 0, 1, 2.5])}" for name in sheet.known]
    for known in [sheet.known, values]:
        with trials.about(f"knowing {known}", *sheet.lines):
            yield from check_question(sheet, known)


KINDS = [
    (sheets.random_sheet, 500),
    (sheets.vanishing_sheet, 200),
    (sheets.quadratic_sheet, 100),
    (sheets.power_sheet, 100),
    (sheets.factored_sheet, 50),
    (sheets.cubic_sheet, 50),
]

# Every kind of answer has to be reached.
MARKS = ["No formula", "No real value", "    if ", "Figures", "[solved again]", "Ruled out", "Not checked"]
REACHED = [*MARKS, "dropped cases", "exit 0", "exit 1", "exit 2"]

if __name__ == "__main__":
    trials.run(check, trials.cases(KINDS), at_least=dict.fromkeys(REACHED, 1))
