#!/usr/bin/env python3
"""Checks that raising --checkpoint-after doesn't make $PROGRAM much slower over an import."""
import os
import subprocess

PROGRAM = os.environ["PROGRAM"]
LIFTS = 2_000_000
MOST_SLOWDOWN = 3


def seconds_to_import(name, *options):
    """Records the lifts in a new store and checks its totals. Returns the processor time."""
    start = os.times().children_user
    subprocess.run([PROGRAM, "init", name, "5"], check=True)
    with open("lifts") as lifts:
        command = [PROGRAM, "record", name, *options]
        subprocess.run(command, stdin=lifts, stdout=subprocess.DEVNULL, check=True, timeout=120)

    totals = subprocess.check_output([PROGRAM, "totals", name], text=True)
    assert totals == f"up to 5: {LIFTS}\nover 5: 0\ntotal: {LIFTS}\n", (name, totals)
    return os.times().children_user - start


with open("lifts", "w") as lifts:
    lifts.writelines(f"{number} 2.5\n" for number in range(LIFTS))

allowed = MOST_SLOWDOWN * seconds_to_import("default")
for value in map(str, [5_000_000, 500_000, 2**63 - 1]):
    seconds = seconds_to_import(value, "--checkpoint-after", value)
    print(f"--checkpoint-after {value}: {seconds:.1f} s of {allowed:.1f} s", flush=True)
    assert seconds <= allowed, value
