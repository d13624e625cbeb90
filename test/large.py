#!/usr/bin/env python3
"""Drops the offered tests of a problem far larger than any contest's, in the built program, and
checks the file that it saves against scores that are worked out here. Then it shares most of the
tests, tightens limits, and opens a grouping that its tests have outgrown, and checks those too."""
import json
import random
import time

from terminal import Terminal

TESTS, SOLUTIONS, GROUPS = 10_000, 50, 20
PER_GROUP = TESTS // GROUPS

random.seed(1)
failers = {}
with open("results.csv", "w") as file:
    print("test", "size:n", *(f"s{s}" for s in range(SOLUTIONS)), sep=",", file=file)
    for t in range(TESTS):
        failers[f"t{t}"] = {s for s in range(SOLUTIONS) if random.random() < s / 50_000}
        runs = ("WA 9" if s in failers[f"t{t}"] else "OK 20" for s in range(SOLUTIONS))
        print(f"t{t}", t, *runs, sep=",", file=file)

before = [
    {
        "name": f"g{g}",
        "points": 2**g,  # So that equal scores mean the same groups.
        "limits": {"n": (g + 1) * PER_GROUP - 1},
        "includes": [f"g{g // 2}"] if g else [],
        "tests": [f"t{t}" for t in range(g * PER_GROUP, (g + 1) * PER_GROUP)],
    }
    for g in range(GROUPS)
]


def scores(groups):
    failed = {}
    for group in groups:
        own = (failers[test] for test in group["tests"])
        failed[group["name"]] = set().union(*own, *(failed[name] for name in group["includes"]))
    return [sum(g["points"] for g in groups if s not in failed[g["name"]]) for s in range(SOLUTIONS)]


def saved_after(groups, keys, answers=b"y"):
    with open("grouping.json", "w") as file:
        json.dump({"groups": groups}, file)

    start = time.monotonic()
    terminal = Terminal("results.csv", "grouping.json", columns=160, rows=50)
    loaded = time.monotonic()

    terminal.press(keys + b"q" + answers)
    output = terminal.read_rest()
    assert terminal.close() == 0, output[-500:]
    taken = time.monotonic() - loaded
    print(f"loaded in {loaded - start:.2f} s, and took the keys in {taken:.2f} s")

    with open("grouping.json") as file:
        return json.load(file)


# Move a test down 100 places, drop the offered tests, and undo and redo that.
saved = saved_after(before, b"j" + b"J" * 100 + b"xyur")
grouped = [test for group in saved["groups"] for test in group["tests"]]
assert scores(saved["groups"]) == scores(before)
assert len(set(scores(before))) > 10
assert sorted(grouped + saved["unused"]) == sorted(failers)
assert all(group["tests"] for group in saved["groups"])
assert len(grouped) < TESTS // 10

# With no inclusions, F gives each group all the tests above it. Space folds the group, so that j
# reaches the next one. Then c takes the first test out of the second group.
apart = [{**group, "includes": []} for group in before]
shared = saved_after(apart, b"F j" * GROUPS + b"k" * GROUPS + b" jcj \r")["groups"]
for g, group in enumerate(shared):
    above = [f"t{t}" for t in range(1 if g == 1 else 0, g * PER_GROUP)]
    assert group["tests"] == before[g]["tests"] + above

saved = saved_after(shared, b"xy")
kept = {test for group in saved["groups"] for test in group["tests"]}
assert scores(saved["groups"]) == scores(shared)
assert saved["unused"] == [test for test in failers if test not in kept]
for group, was in zip(saved["groups"], shared):
    assert group["tests"] and group["tests"] == [test for test in was["tests"] if test in kept]

# A limit that only t0 meets takes the other tests out of the last group. Most are in another.
tighten = b"e\t\t\x15n<=0\r"
saved = saved_after(shared, b" j" * (GROUPS - 1) + tighten)
assert [group["tests"] for group in saved["groups"]] == [g["tests"] for g in shared[:-1]] + [["t0"]]
assert saved["unused"] == before[-1]["tests"]

# The same limit on a group that has every test, and that all the others include.
base = {**before[0], "limits": {}, "tests": list(failers)}
fanned = [base] + [{**group, "limits": {}, "includes": ["g0"]} for group in before[1:]]
saved = saved_after(fanned, tighten + b"ur")
assert saved["groups"][0]["tests"] == ["t0"] and saved["unused"] == []
for group, was in zip(saved["groups"][1:], fanned[1:]):
    stayed = {"t0", *was["tests"]}
    assert group["tests"] == was["tests"] + [test for test in failers if test not in stayed]

# The first of a chain of groups lists every test, and as many that have no results. Opening passes
# each on to the first group that it fits, and the save asks before it erases the others.
chain = [{**group, "includes": [], "tests": []} for group in before]
for inner, outer in zip(chain, chain[1:]):
    outer["includes"] = [inner["name"]]
chain[0]["tests"] = list(failers) + [f"gone{t}" for t in range(TESTS)]
saved = saved_after(chain, b"\r", answers=b"yw")
assert [group["tests"] for group in saved["groups"]] == [group["tests"] for group in before]
assert saved["unused"] == []
