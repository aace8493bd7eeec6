#!/usr/bin/env python3
"""Checks that $PROGRAM confirms lifts while several others keep asking it for the totals."""
import threading
import time
from concurrent.futures import ThreadPoolExecutor

from program import run, totals

READERS = 8
EARLIER_LIFTS = 300_000  # With a gap after each, so that `totals` takes long enough to overlap.


def keep_reading(done, deadline):
    while not done.is_set() and time.monotonic() < deadline:
        run("totals", "crane")


run("init", "crane", "5")
run("record", "crane", lines="".join(f"{2 * n} 1\n" for n in range(EARLIER_LIFTS)))

done, deadline = threading.Event(), time.monotonic() + 60
with ThreadPoolExecutor(READERS) as pool:
    readers = [pool.submit(keep_reading, done, deadline) for _ in range(READERS)]
    for number in (1, 3, 5):
        time.sleep(0.2)
        assert run("record", "crane", lines=f"{number} 9\n") == f"recorded {number}\n"
    assert time.monotonic() < deadline, "the lifts had to wait until the readers gave up"
    done.set()
    for reader in readers:
        reader.result()

assert run("totals", "crane") == totals(EARLIER_LIFTS, 3)
