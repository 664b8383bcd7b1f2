"""Runs the built program, whose path is in PROGRAM."""
import os
import subprocess


def ask(lines, known, wanted, *options, seconds=60):
    """`known` has items such as "a" or "a=2". If `seconds` is None, there's no time limit."""
    command = [os.environ["PROGRAM"], "--want", wanted, "--know", ",".join(known), *options]
    try:
        return subprocess.run(command, input="\n".join(lines), text=True, capture_output=True, timeout=seconds)
    except subprocess.TimeoutExpired:
        raise AssertionError(f"too slow: {wanted} from {known} in {lines}") from None


def with_values(names, point):
    """Returns an item for each name, which has its value if the point gives one."""
    return [f"{name}={point[name]}" if name in point else name for name in names]
