#!/usr/bin/env python3
"""Checks the sheets that test/planted.py leaves out for time. Set PROGRAM to the built program."""
import pathlib
import sys

sys.path.insert(0, str(pathlib.Path(__file__).resolve().parent.parent / "test"))
from support import answer_checks, sheets

for kind, seed in sheets.TANGLES:
    seen, failure = answer_checks.check(kind, seed, seconds=900)
    assert not failure, failure
    print(kind.__name__, seed, dict(seen))
