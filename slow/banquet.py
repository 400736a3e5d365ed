#!/usr/bin/env python3
"""Measures 200 guests, and many more made-up parties than the gate has time for.

It takes several minutes. Run `stet build`, and then `PROGRAM=$PWD/tmp/main slow/banquet.py`.
"""
import concurrent.futures
import os
import pathlib
import sys
import tempfile

sys.dont_write_bytecode = True
sys.path.insert(0, str(pathlib.Path(__file__).resolve().parent.parent / "test"))
import parties
import rules
from parties import Party

PARTIES = [
    Party(200, seed=1),
    # Here many ripples pile up on the way out to the last bowls.
    Party(93, seed=3, nib=300, names=["Jo"]),
    *map(parties.on_any_paper, range(200, 500)),
    *map(parties.at_any_table, range(700, 1000)),
    *map(parties.with_any_pens, range(1200, 1400)),
]

if not __debug__:
    sys.exit("this script needs its assertions")
if __name__ == "__main__":
    with tempfile.TemporaryDirectory() as folder:
        os.chdir(folder)
        with concurrent.futures.ProcessPoolExecutor() as pool:
            jobs = [pool.submit(rules.check, party) for party in PARTIES]
        for job in jobs:
            job.result()
    print("All of them keep the rules.")
