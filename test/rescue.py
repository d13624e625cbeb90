#!/usr/bin/env python3
"""Ends the built program with unsaved work, in each way and with each fault in the working folder
and the home folder, and looks for the copy. The simulated machine can't remove a working folder or
close a terminal."""
import itertools
import json
import shutil
import signal
import tempfile
from pathlib import Path

from terminal import Terminal

RESULTS = "test,size:n,model\ntiny,5,OK 10\nhuge,1e5,OK 300\n"
GROUPING = '{"groups": [{"name": "full", "points": 100, "tests": ["tiny"]}], "unused": ["huge"]}'
END, CTRL_C = b"\x1b[F", b"\x03"


def spoil(folder, fault):
    if fault == "removed":
        shutil.rmtree(folder)
    elif fault == "blocked":
        (folder / "unsaved-groupings").write_text("mine")
    elif fault == "linked to nothing":
        (folder / "unsaved-groupings").symlink_to("nowhere/at/all")


def check(work_fault, home_fault, ending):
    top = Path(tempfile.mkdtemp(dir=".")).resolve()
    work, home, grouping = top / "work", top / "home", top / "grouping.json"
    work.mkdir()
    home.mkdir()
    (top / "results.csv").write_text(RESULTS)
    grouping.write_text(GROUPING)

    variables = {"unset": {}, "empty": {"HOME": ""}}.get(home_fault, {"HOME": str(home)})
    env = {"TERM": "xterm", **variables}
    terminal = Terminal(top / "results.csv", grouping, columns=100, rows=36, cwd=work, env=env)
    terminal.press(END + b"1")
    terminal.read_until(b"Moved")
    spoil(work, work_fault)
    spoil(home, home_fault)
    before = set(top.rglob("*"))

    if ending == "Ctrl-C":
        terminal.press(CTRL_C)
    elif ending == "kill":
        terminal.program.terminate()
    output = None if ending == "closed" else terminal.read_rest()
    code = terminal.close()

    case = f"working folder {work_fault}, home folder {home_fault}, {ending}"
    made = sorted(set(top.rglob("*")) - before)
    assert grouping.read_text() == GROUPING, case
    place = work if work_fault == "fine" else home if home_fault == "fine" else None
    if place is None:
        assert not made, case
        if output is not None:
            kept = json.loads(output[output.index("{") : output.rindex("}") + 1])
            assert kept["groups"][0]["tests"] == ["tiny", "huge"], case
            assert code == {"Ctrl-C": 1, "kill": -signal.SIGTERM}[ending], case
        return

    assert made, f"no copy was kept: {case}"
    folder, copy = made
    assert folder == place / "unsaved-groupings" == copy.parent, case
    assert json.loads(copy.read_text())["groups"][0]["tests"] == ["tiny", "huge"], case
    if output is not None:
        assert f"is kept in {copy.relative_to(work) if place == work else copy}\r\n" in output, case
        assert code == {"Ctrl-C": 130, "kill": -signal.SIGTERM}[ending], case


FAULTS = ["fine", "removed", "blocked", "linked to nothing"]
for choices in itertools.product(FAULTS, FAULTS + ["unset", "empty"], ["closed", "Ctrl-C", "kill"]):
    check(*choices)
