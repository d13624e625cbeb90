#!/usr/bin/env python3
"""Drops the offered tests of a problem far larger than any contest's, in the built program, and
checks the file that it saves against scores that are worked out here."""
import fcntl
import json
import os
import pty
import random
import struct
import subprocess
import termios
import time

TESTS, SOLUTIONS, GROUPS = 10_000, 50, 20
PER_GROUP = TESTS // GROUPS

random.seed(1)
failers = {}
with open("results.csv", "w") as file:
    print("test", "size:n", *(f"s{s}" for s in range(SOLUTIONS)), sep=",", file=file)
    for t in range(TESTS):
        failers[f"t{t}"] = {s for s in range(SOLUTIONS) if random.random() < s / 50_000}
        runs = ("WA 9" if s in failers[f"t{t}"] else "OK 20" for s in range(SOLUTIONS))
        print(f"t{t}", t, *runs, sep=",", file=file)

before = [
    {
        "name": f"g{g}",
        "points": 2**g,  # So that equal scores mean the same groups.
        "limits": {"n": (g + 1) * PER_GROUP - 1},
        "includes": [f"g{g // 2}"] if g else [],
        "tests": [f"t{t}" for t in range(g * PER_GROUP, (g + 1) * PER_GROUP)],
    }
    for g in range(GROUPS)
]
with open("grouping.json", "w") as file:
    json.dump({"groups": before}, file)


def scores(groups):
    failed = {}
    for group in groups:
        own = (failers[test] for test in group["tests"])
        failed[group["name"]] = set().union(*own, *(failed[name] for name in group["includes"]))
    return [sum(g["points"] for g in groups if s not in failed[g["name"]]) for s in range(SOLUTIONS)]


start = time.monotonic()
keyboard, terminal = pty.openpty()
fcntl.ioctl(terminal, termios.TIOCSWINSZ, struct.pack("4H", 50, 160, 0, 0))
command = [os.environ["PROGRAM"], "results.csv", "grouping.json"]
program = subprocess.Popen(command, stdin=terminal, stdout=terminal)
os.close(terminal)

screen = b""
while b"quit" not in screen:
    screen += os.read(keyboard, 65536)
loaded = time.monotonic()

# Move a test down 100 places, drop the offered tests, undo and redo that, and save.
os.write(keyboard, b"j" + b"J" * 100 + b"xyurqy")
try:
    while os.read(keyboard, 65536):
        pass
except OSError:
    pass  # On Linux, this is how a read says that the program has closed the terminal.

assert program.wait() == 0
print(f"loaded in {loaded - start:.2f} s, and took the keys in {time.monotonic() - loaded:.2f} s")

with open("grouping.json") as file:
    saved = json.load(file)
grouped = [test for group in saved["groups"] for test in group["tests"]]
assert scores(saved["groups"]) == scores(before)
assert len(set(scores(before))) > 10
assert sorted(grouped + saved["unused"]) == sorted(failers)
assert all(group["tests"] for group in saved["groups"])
assert len(grouped) < TESTS // 10
