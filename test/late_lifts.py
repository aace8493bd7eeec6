#!/usr/bin/env python3
"""Checks that the order of a backlog doesn't much change how long $PROGRAM takes over it."""
import os
import random
import subprocess

PROGRAM = os.environ["PROGRAM"]
LIFTS = 500_000
MOST_SLOWDOWN = 8


def orders(numbers):
    yield "newest first", numbers[::-1]
    yield "shuffled", random.Random(1).sample(numbers, len(numbers))
    yield "every other one late", numbers[::2] + numbers[1::2]
    yield "the older half late", numbers[LIFTS // 2 :] + numbers[: LIFTS // 2]


def seconds_to_count(name, numbers):
    """Records the lifts in a new store and checks its totals. Returns the processor time."""
    with open("lifts", "w") as lifts:
        lifts.writelines(f"{number} 1\n" for number in numbers)

    start = os.times().children_user
    subprocess.run([PROGRAM, "init", name, "5"], check=True)
    with open("lifts") as lifts:
        subprocess.run(
            [PROGRAM, "record", name], stdin=lifts, stdout=subprocess.DEVNULL, check=True, timeout=60
        )

    totals = subprocess.check_output([PROGRAM, "totals", name], text=True)
    assert totals == f"up to 5: {LIFTS}\nover 5: 0\ntotal: {LIFTS}\n", (name, totals)
    return os.times().children_user - start


# No order makes more gaps than this does, so none has a reason to take much longer.
with_gaps = list(range(0, 2 * LIFTS, 2))
allowed = MOST_SLOWDOWN * seconds_to_count("in order", with_gaps)

for spacing, numbers in [("without gaps", list(range(LIFTS))), ("with gaps", with_gaps)]:
    for order, backlog in orders(numbers):
        name = f"{order}, {spacing}"
        seconds = seconds_to_count(name, backlog)
        print(f"{name}: {seconds:.1f} s of {allowed:.1f} s", flush=True)
        assert seconds <= allowed, name
