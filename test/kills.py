#!/usr/bin/env python3
"""Kills the built program, $PROGRAM, at random moments while two senders share a store."""
import os
import random
import subprocess
import threading
from concurrent.futures import ThreadPoolExecutor

from program import PROGRAM, run, totals

KILLS_PER_SENDER = 150


def lift_line(number):
    return f"{number} {number % 2 * 9}\n"


def send_through_kills(seed):
    """Sends lifts 0, 1, 2 and so on, repeating any that isn't confirmed. Returns the answers."""
    delays = random.Random(seed)
    answers = []
    for _ in range(KILLS_PER_SENDER):
        with subprocess.Popen(
            [PROGRAM, "record", "crane", "--checkpoint-after", "3"],
            stdin=subprocess.PIPE, stdout=subprocess.PIPE, bufsize=0,
        ) as recorder:
            threading.Timer(delays.uniform(0, 0.03), recorder.kill).start()
            while True:
                number = len(answers)
                try:
                    recorder.stdin.write(lift_line(number).encode())
                except BrokenPipeError:
                    break
                answer = recorder.stdout.readline().decode()
                if not answer.endswith("\n"):
                    break
                assert answer in (f"recorded {number}\n", f"duplicate {number}\n"), answer
                answers.append(answer)
        assert recorder.returncode == -9, recorder.returncode
    return answers


run("init", "crane", "5")
with ThreadPoolExecutor() as senders:
    first, second = senders.map(send_through_kills, [1, 2])

recorded = [answer for answer in first + second if answer.startswith("recorded")]
assert len(recorded) == len(set(recorded)), "a lift was taken as new twice"

# Every confirmed lift is still there. The one after them may or may not have been logged.
confirmed = max(len(first), len(second))
answers = run("record", "crane", lines="".join(map(lift_line, range(confirmed + 1))))
assert answers.splitlines()[:-1] == [f"duplicate {number}" for number in range(confirmed)]

total = confirmed + 1
assert run("totals", "crane") == totals(total - total // 2, total // 2)

# A kill during a checkpoint may leave a hidden file, which the next checkpoint removes.
run("checkpoint", "crane")
assert sorted(os.listdir("crane")) == ["counters", "log"], os.listdir("crane")
print(f"{total} lifts counted once through {2 * KILLS_PER_SENDER} kills")
