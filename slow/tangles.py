#!/usr/bin/env python3
"""Checks the sheets that test/planted.py leaves out for time. Set PROGRAM to the built program."""
import pathlib
import sys

sys.path.insert(0, str(pathlib.Path(__file__).resolve().parent.parent / "test"))
import planted

planted.MOST_SECONDS = 900
for kind, seed in planted.TOO_SLOW:
    seen, failure = planted.check(kind, seed)
    assert not failure, failure
    print(kind.__name__, seed, dict(seen))
