#!/usr/bin/env python3
"""Checks that raising --checkpoint-after doesn't make $PROGRAM much slower over an import."""
from program import seconds_to_record, write_backlog

LIFTS = 2_000_000
MOST_SLOWDOWN = 3

write_backlog(range(LIFTS), weight=2.5)
allowed = MOST_SLOWDOWN * seconds_to_record("default", LIFTS, timeout=120)
for value in map(str, [5_000_000, 500_000, 2**63 - 1]):
    seconds = seconds_to_record(value, LIFTS, "--checkpoint-after", value, timeout=120)
    print(f"--checkpoint-after {value}: {seconds:.1f} s of {allowed:.1f} s", flush=True)
    assert seconds <= allowed, value
