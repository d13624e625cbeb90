#!/usr/bin/env python3
"""Ends the built program with unsaved work, in each way and with each fault in the working folder
and the home folder, and looks for the copy. The simulated machine can't remove a working folder or
close a terminal."""
import fcntl
import json
import itertools
import os
import pty
import shutil
import signal
import struct
import subprocess
import tempfile
import termios
from pathlib import Path

RESULTS = "test,size:n,model\ntiny,5,OK 10\nhuge,1e5,OK 300\n"
GROUPING = '{"groups": [{"name": "full", "points": 100, "tests": ["tiny"]}], "unused": ["huge"]}'
END, CTRL_C = b"\x1b[F", b"\x03"


def read_until(keyboard, text):
    output = b""
    while text not in output:
        output += os.read(keyboard, 65536)


def read_rest(keyboard):
    output = b""
    try:
        while more := os.read(keyboard, 65536):
            output += more
    except OSError:
        pass  # On Linux, this is how a read says that the program has closed the terminal.
    return output.decode()


def spoil(folder, fault):
    if fault == "removed":
        shutil.rmtree(folder)
    elif fault == "blocked":
        (folder / "unsaved-groupings").write_text("mine")
    elif fault == "linked to nothing":
        (folder / "unsaved-groupings").symlink_to("nowhere/at/all")


def check(work_fault, home_fault, ending):
    top = Path(tempfile.mkdtemp(dir=".")).resolve()
    work, home, grouping = top / "work", top / "home", top / "grouping.json"
    work.mkdir()
    home.mkdir()
    (top / "results.csv").write_text(RESULTS)
    grouping.write_text(GROUPING)

    variables = {"unset": {}, "empty": {"HOME": ""}}.get(home_fault, {"HOME": str(home)})
    keyboard, terminal = pty.openpty()
    fcntl.ioctl(terminal, termios.TIOCSWINSZ, struct.pack("4H", 36, 100, 0, 0))
    program = subprocess.Popen(
        [os.environ["PROGRAM"], top / "results.csv", grouping],
        cwd=work,
        env={"TERM": "xterm", **variables},
        stdin=terminal,
        stdout=terminal,
        stderr=terminal,
        start_new_session=True,
        preexec_fn=lambda: fcntl.ioctl(0, termios.TIOCSCTTY, 0),
    )
    os.close(terminal)
    read_until(keyboard, b"quit")
    os.write(keyboard, END + b"1")
    read_until(keyboard, b"Moved")
    spoil(work, work_fault)
    spoil(home, home_fault)
    before = set(top.rglob("*"))

    if ending == "Ctrl-C":
        os.write(keyboard, CTRL_C)
    elif ending == "kill":
        program.terminate()
    output = None if ending == "closed" else read_rest(keyboard)
    os.close(keyboard)
    code = program.wait(30)

    case = f"working folder {work_fault}, home folder {home_fault}, {ending}"
    made = sorted(set(top.rglob("*")) - before)
    assert grouping.read_text() == GROUPING, case
    place = work if work_fault == "fine" else home if home_fault == "fine" else None
    if place is None:
        assert not made, case
        if output is not None:
            kept = json.loads(output[output.index("{") : output.rindex("}") + 1])
            assert kept["groups"][0]["tests"] == ["tiny", "huge"], case
            assert code == {"Ctrl-C": 1, "kill": -signal.SIGTERM}[ending], case
        return

    assert made, f"no copy was kept: {case}"
    folder, copy = made
    assert folder == place / "unsaved-groupings" == copy.parent, case
    assert json.loads(copy.read_text())["groups"][0]["tests"] == ["tiny", "huge"], case
    if output is not None:
        assert f"is kept in {copy.relative_to(work) if place == work else copy}\r\n" in output, case
        assert code == {"Ctrl-C": 130, "kill": -signal.SIGTERM}[ending], case


FAULTS = ["fine", "removed", "blocked", "linked to nothing"]
for choices in itertools.product(FAULTS, FAULTS + ["unset", "empty"], ["closed", "Ctrl-C", "kill"]):
    check(*choices)
