#!/usr/bin/env python3
"""Tries every layout for up to thirteen guests over many seeds, and expects a dosa each time.

It takes several minutes. Run `stet build`, and then `PROGRAM=$PWD/tmp/main slow/tables.py`.
"""
import concurrent.futures
import os
import pathlib
import random
import subprocess
import sys
import tempfile

sys.dont_write_bytecode = True
sys.path.insert(0, str(pathlib.Path(__file__).resolve().parent.parent / "test"))
import layouts
import parties

# The last has eight letters but sixteen characters, and so takes two lines.
NAMES = parties.SHORT_NAMES + ["I", "கா" * 8]


def run(*arguments):
    with tempfile.TemporaryDirectory() as folder:
        return subprocess.run([os.environ["PROGRAM"], *arguments, "--out", folder], capture_output=True, text=True)


def try_party(count, paper, tabletop, seed):
    """The guests have one name between them, or a mixture of two, or of many."""
    rng = random.Random(seed)
    guests = rng.choices(rng.sample(NAMES, rng.choice([1, 2, len(NAMES)])), k=count)
    return run(*guests, "--paper", paper, "--table", parties.in_millimeters(tabletop), "--seed", str(seed))


if not __debug__:
    sys.exit("this script needs its assertions")
with concurrent.futures.ThreadPoolExecutor(os.cpu_count()) as pool:
    # No table seats more than this on A4. They get no dosa, but they have to be told so.
    crowd = pool.submit(run, *["Jo"] * 952, "--table", "100000x1000")
    jobs = [
        pool.submit(try_party, count, paper, layouts.size_of(layout), seed)
        for paper in parties.USUAL_PAPERS
        for count in range(1, 14)
        for layout in layouts.layouts_for(count, parties.PAPERS[paper])
        for seed in range(1000, 1100)
    ]
refused = [" ".join(job.result().args) for job in jobs if job.result().returncode != 0]
assert not refused, "\n".join(refused)
assert crowd.result().returncode == 1 and "no fair dosa fits" in crowd.result().stderr
print(f"All {len(jobs)} parties got a dosa.")
