#!/usr/bin/env python3
"""Sends the built program, $PROGRAM, a backlog that's newest first, with a gap after each lift."""
import os
import subprocess

PROGRAM = os.environ["PROGRAM"]
LIFTS = 1_000_000

with open("lifts", "w") as lifts:
    lifts.writelines(f"{2 * n} 1\n" for n in reversed(range(LIFTS)))

subprocess.run([PROGRAM, "init", "crane", "5"], check=True)
with open("lifts") as lifts:
    subprocess.run(
        [PROGRAM, "record", "crane"], stdin=lifts, stdout=subprocess.DEVNULL, check=True, timeout=60
    )

totals = subprocess.check_output([PROGRAM, "totals", "crane"], text=True)
assert totals == f"up to 5: {LIFTS}\nover 5: 0\ntotal: {LIFTS}\n", totals
