# Contest Test Groups

A terminal program for arranging a programming problem's tests in scoring groups. As you move and
reorder tests, it shows what each trial solution would earn beside what you intended, which tests
make the difference, and how long judging takes. It offers to drop the tests that catch nothing new.

    stet build
    cp example/grouping.json tmp/
    tmp/main example/results.csv tmp/grouping.json

In the example, two solutions score more than intended. Press End, `4` and `2` to move the two unused
tests into the groups where they catch them. Then `x` lists the tests that could go, `s` saves and
`q` quits. `?` lists every key.

    Groups and tests                         A   B   C   D   E   F
    ▾ 3 medium  30 pts  n≤5000 q≤5000        30  30  30  ✗   ✗   ✗   3 tests
        ↳ all of small                       ·   ·   ·   ·   ·   ·
        random-m     n=5000 q=5000           ·   ·   ·   TL  ·   ·   catches D
        zigzag-m     n=5000 q=5000           ·   ·   ·   tl  ·   WA! catches F

Each letter is a solution. `TL` is where the judge stops it, `tl` is a failure that the judge never
reaches, and `!` marks the only test that keeps it out of the group.

## The files
The first is a CSV file of results, which is never changed. It has a row for each test, a column
headed `size:NAME` for each size, and a column for each solution. A result is a verdict (OK or AC,
WA, TL or TLE, ML or MLE, RE or RTE) and a time in milliseconds.

    test,size:n,model.cpp,brute.py
    tiny,5,OK 2,OK 21
    huge,2e5,OK 380,TL 2000

The second is the JSON file where the grouping is saved. If it doesn't exist yet, every test starts
as unused: add a group with `a`, and fill it with `f`. If Ctrl-C or a signal ends the program, any
unsaved changes go in a new grouping file in `unsaved-groupings/`, in the working folder.

## What's proved
- A solution's score is the points of exactly those groups in which it passes every test, counting
  the tests that are inherited through any chain of groups.
- No group has a test that breaks its size limits, even by inheritance. This is checked at every
  change and as a grouping is loaded. The check is proved to find a breach whenever there is one,
  and only then.
- Dropping all the offered tests together changes no solution's score, and takes no group's last
  test of its own.
- No change to the groups loses a test, or makes two of one.

## What's only tested
- Random changes are compared with a plain model: what each does, which are refused, the judging
  time, and that every test that could be offered is.
- Reading both files, the round trip of a save, a disk that fails during one, and two copies of the
  program that save at once.
- The screen and its keys, including pins, undo, and that the scores shown are the current ones.
- The built program, on 10,000 tests and 50 solutions.
