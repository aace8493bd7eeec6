#!/usr/bin/env python3
"""Fills a store with 100 loggers that all use the same numbers, several at once, by $PROGRAM.

Each is added after a mistake that's removed, so half of them take a removed logger's id.
"""
import subprocess
from concurrent.futures import ThreadPoolExecutor

from program import PROGRAM, run, totals

NAMES = ["original"] + [f"{number:032}" for number in range(99, 0, -1)]
END, TOP = 20_000, 2**63 - 1
SKIPPED = range(100, END, 100)
NUMBERS = [number for number in range(END) if number not in SKIPPED] + [TOP]


def send(name):
    weight = 1 if name == "original" else 9
    lines = "".join(f"{number} {weight}\n" for number in NUMBERS)
    return run("record", "crane", "--logger", name, lines=lines)


run("init", "crane", "5")
for name in NAMES:
    assert run("add-logger", "crane", "mistake") == ""
    assert run("remove-logger", "crane", "mistake") == ""
    assert run("add-logger", "crane", name) == ""

with ThreadPoolExecutor(4) as senders:
    for answer in ("recorded", "duplicate"):
        expected = "".join(f"{answer} {number}\n" for number in NUMBERS)
        assert all(printed == expected for printed in senders.map(send, NAMES)), answer

for name in NAMES:
    refused = subprocess.run([PROGRAM, "remove-logger", "crane", name], capture_output=True)
    assert refused.returncode == 3 and name.encode() in refused.stderr, name

count = len(NUMBERS)
missing = " ".join(map(str, SKIPPED)) + f" {END}-{TOP - 1}"
assert run("loggers", "crane") == "".join(
    f"{name}: {count} counted, from 0 to {TOP}, missing {missing}\n" for name in NAMES
)
assert run("totals", "crane") == totals(count, 99 * count)
assert run("totals", "crane", "--logger", "original") == totals(count, 0)
assert run("totals", "crane", "--logger", NAMES[-1]) == totals(0, count)
