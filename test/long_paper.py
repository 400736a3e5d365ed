#!/usr/bin/env python3
"""Tries strips of paper that are far too long for a dosa, which have to be refused in good time."""
import os
import resource
import subprocess
import sys


def seconds_to_refuse(*arguments):
    """Returns the processor's time, which a busy machine hardly changes."""
    print("dosa", *arguments)
    before = resource.getrusage(resource.RUSAGE_CHILDREN).ru_utime
    run = subprocess.run([os.environ["PROGRAM"], *arguments], capture_output=True, text=True, timeout=60)
    assert run.returncode == 1 and "no fair dosa fits" in run.stderr, run
    return resource.getrusage(resource.RUSAGE_CHILDREN).ru_utime - before


if not __debug__:
    sys.exit("this script needs its assertions")
seconds_to_refuse("Amma", "--paper", "100x100000")

# Six times the paper should take about six times as long, and not thirty-six.
short, long = (seconds_to_refuse("Amma", "--paper", f"100x{length}") for length in (6_000, 36_000))
assert long < 15 * short, f"the time went up {long / short:.0f} times"
