#!/usr/bin/env python3
"""Checks that the order of a backlog doesn't much change how long $PROGRAM takes over it."""
import random

from program import seconds_to_record, write_backlog

LIFTS = 500_000
MOST_SLOWDOWN = 8


def orders(numbers):
    yield "newest first", numbers[::-1]
    yield "shuffled", random.Random(1).sample(numbers, len(numbers))
    yield "every other one late", numbers[::2] + numbers[1::2]
    yield "the older half late", numbers[LIFTS // 2 :] + numbers[: LIFTS // 2]


# No order makes more gaps than this does, so none has a reason to take much longer.
with_gaps = list(range(0, 2 * LIFTS, 2))
write_backlog(with_gaps, weight=1)
allowed = MOST_SLOWDOWN * seconds_to_record("in order", LIFTS, timeout=60)

for spacing, numbers in [("without gaps", list(range(LIFTS))), ("with gaps", with_gaps)]:
    for order, backlog in orders(numbers):
        name = f"{order}, {spacing}"
        write_backlog(backlog, weight=1)
        seconds = seconds_to_record(name, LIFTS, timeout=60)
        print(f"{name}: {seconds:.1f} s of {allowed:.1f} s", flush=True)
        assert seconds <= allowed, name
