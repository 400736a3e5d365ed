#!/usr/bin/env python3
"""Measures 200 guests, and many more made-up parties than the gate has time for.

It takes several minutes. Run `stet build`, and then `PROGRAM=$PWD/tmp/main slow/banquet.py`.
"""
import concurrent.futures
import os
import pathlib
import sys
import tempfile

sys.dont_write_bytecode = True
sys.path.insert(0, str(pathlib.Path(__file__).resolve().parent.parent / "test"))
import measure

if __name__ == "__main__":
    with tempfile.TemporaryDirectory() as folder:
        os.chdir(folder)
        with concurrent.futures.ProcessPoolExecutor() as pool:
            jobs = [pool.submit(measure.check, 200, "a4", [21000, 29700], 200, 1)]
            # Here many ripples pile up on the way out to the last bowls.
            jobs += [pool.submit(measure.check, 93, "a4", [21000, 29700], 300, 3, ["Jo"])]
            jobs += [pool.submit(measure.check_any, seed) for seed in range(200, 500)]
            jobs += [pool.submit(measure.check_any_table, seed) for seed in range(700, 1000)]
            jobs += [pool.submit(measure.check_any_pens, seed) for seed in range(1200, 1400)]
        for job in jobs:
            job.result()
    print("All of them keep the rules.")
