"""What the scripts here share for running the built program, $PROGRAM."""
import os
import subprocess

PROGRAM = os.environ["PROGRAM"]


def run(*arguments, lines=""):
    """Runs a command that has to succeed, and returns what it printed."""
    return subprocess.check_output([PROGRAM, *arguments], input=lines, text=True)


def totals(light, heavy):
    """What `totals` prints for a store whose one limit is 5."""
    return f"up to 5: {light}\nover 5: {heavy}\ntotal: {light + heavy}\n"


def write_backlog(numbers, weight):
    with open("lifts", "w") as lifts:
        lifts.writelines(f"{number} {weight}\n" for number in numbers)


def seconds_to_record(store, count, *options, timeout):
    """Records the backlog in a new store, and checks that it has that many light lifts.

    Returns the processor time.
    """
    start = os.times().children_user
    run("init", store, "5")
    with open("lifts") as lifts:
        command = [PROGRAM, "record", store, *options]
        subprocess.run(command, stdin=lifts, stdout=subprocess.DEVNULL, check=True, timeout=timeout)

    printed = run("totals", store)
    assert printed == totals(count, 0), (store, printed)
    return os.times().children_user - start
