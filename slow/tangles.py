#!/usr/bin/env python3
"""Checks the sheets that test/planted.py leaves out for time. Set PROGRAM to the built program."""
import functools
import pathlib
import sys

sys.path.insert(0, str(pathlib.Path(__file__).resolve().parent.parent / "test"))
from support import answer_checks, sheets, trials

if __name__ == "__main__":
    trials.run(functools.partial(answer_checks.check, seconds=900), sheets.TANGLES)
