#!/usr/bin/env python3
"""Checks that $PROGRAM takes no more memory for a line of 500 MB than for one of 1 MB."""
import os
import subprocess

from program import PROGRAM, run

MEGABYTE = b"7" * 1_000_000


def peak_memory(megabytes):
    """Sends a line of that many digits and then a lift, and checks the answers."""
    store = str(megabytes)
    run("init", store, "5")
    pipe = subprocess.PIPE
    recorder = subprocess.Popen([PROGRAM, "record", store], stdin=pipe, stdout=pipe, stderr=pipe)
    for _ in range(megabytes):
        recorder.stdin.write(MEGABYTE)

    recorder.stdin.write(b"\n2 1\n")
    recorder.stdin.close()
    assert recorder.stdout.read() == b"recorded 2\n"
    [report] = recorder.stderr.readlines()
    assert report.startswith(b"lifts: line 1: "), report

    _, status, usage = os.wait4(recorder.pid, 0)
    assert os.waitstatus_to_exitcode(status) == 1
    return usage.ru_maxrss


short, long = peak_memory(1), peak_memory(500)
assert long <= 2 * short, (short, long)
