#!/usr/bin/env python3
"""Checks the sheets that test/planted.py leaves out for time. Set PROGRAM to the built program."""
import pathlib
import sys

sys.path.insert(0, str(pathlib.Path(__file__).resolve().parent.parent / "test"))
from support import answer_checks, sheets

answer_checks.MOST_SECONDS = 900
for kind, seed in sheets.TANGLES:
    seen, failure = answer_checks.check(kind, seed)
    assert not failure, failure
    print(kind.__name__, seed, dict(seen))
