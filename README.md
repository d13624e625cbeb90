# Contest Test Groups

This is a terminal program for a problem setter who is arranging a programming problem's tests in
scoring groups. A solution earns a group's points only by passing every test in it. You give the
program each test's sizes and the recorded results of your trial solutions. As you move and reorder
tests, it shows what each solution would earn beside what you intended, which tests make the
difference, and how long judging takes. It also offers to drop the tests that catch nothing new.

## Try the example
Run these commands in this folder. The second makes a copy of the example's grouping for you to change.

    stet build
    cp example/grouping.json tmp/
    tmp/main example/results.csv tmp/grouping.json

The top line says `4 of 6 as intended`, because two solutions score more than they should.

1. Press End, `4` and `2`. That moves the two unused tests into groups 4 and 2, where they catch those
   solutions, and the top line now says `6 of 6 as intended`.
2. Press `x` to list the tests that catch nothing new, and `y` to drop them. No score changes.
3. Press `s` to save and `q` to quit.

At any point on the outline, `u` undoes a change and `?` lists every key.

## Prepare your own files
The program takes two files. The first is a CSV file of results, which you prepare and it never
changes. It has a row for each test. The first column is headed `test`, and then there is a column
headed `size:NAME` for each size, and a column for each solution. A result is a verdict (OK or AC, WA,
TL or TLE, ML or MLE, RE or RTE) and a time in milliseconds.

    test,size:n,model.cpp,brute.py
    tiny,5,OK 2,OK 21
    huge,2e5,OK 380,TL 2000

The second is the JSON file where the grouping is saved. If it doesn't exist yet, every test starts
as unused. Add a group with `a`, fill it with `f`, and use `t` to set the score that you intend for the
selected solution.

## Read the outline
    Groups and tests                         A   B   C   D   E   F
    ▾ 3 medium  30 pts  n≤5000 q≤5000        30  30  30  ✗   ✗   ✗   3 tests
        ↳ all of small                       ·   ·   ·   ·   ·   ·
        random-m     n=5000 q=5000           ·   ·   ·   TL  ·   ·   catches D
        zigzag-m     n=5000 q=5000           ·   ·   ·   tl  ·   WA! catches F

Each letter is a solution. `TL` is where the judge stops it, `tl` is a failure that the judge never
reaches, and `!` marks the only test that keeps it out of the group. A test that you've pinned with
`p` has a `*` before its name, and is never offered for removal.

Here medium includes small, so it inherits all of small's tests. A test *fits* a group if it's within
the size limits of that group, and of every group that would inherit it. Points with a `?`, as in
`30?`, are doubtful: the solution earns the group, but fails a test that fits it. Select that heading
and solution to see which.

## Change the grouping
After a change, an undo or a redo, a message gives its effect on the scores and the judging time.

A test can be in several groups, with a row in each. `c` lists the groups to tick for the selected
test, and `F` fills the selected group with the other groups' tests that fit it. The judge runs a
test at most once for each solution, and a test is only offered for removal if no group needs it.

If you lower a group's limits with `e`, its own tests that no longer fit go to the groups that include
it directly, so the larger subtasks still have them. If none includes it, they become unused, unless
they're in another group. Limits that an inherited test breaks are refused, so first tighten the group
that it comes from, or stop including that group.

## Rerun your solutions
You can open the same grouping with new results, and a notice tells you of each thing that had to be
adjusted. New tests start as unused. A test that has grown too large for its group passes on until it
reaches groups that can take it, and only becomes unused if it's left in no group.

After a partial rerun, the tests and solutions that have no results are left out. Saving would erase
them from the file, with their pins and intended scores, so it asks first.

## Recover unsaved work
If the program is ended by Ctrl-C, by closing the terminal or by a plain `kill`, any unsaved work goes
in a new grouping file in `unsaved-groupings/`, in the working folder. If it can't go there, it goes in
`unsaved-groupings/` in your home folder. You can open that copy like any other grouping.

## Limits
- If neither folder can take the copy of unsaved work, or the working folder can't and there's no home
  folder, the grouping is only printed. A closed terminal can't show it, so then the work is lost.
- After a partial rerun, a copy of unsaved work lacks whatever had no results. If you put it in place
  of your grouping, you lose those tests' places and pins, and those solutions' intended scores.
- Quitting doesn't look at the file again. If something else replaces or removes it after your last
  save, `q` and Ctrl-C leave without a warning or a copy.
- A test's name, a solution's name or a path that's too long loses its start, as in `…/quadratic.cpp`.
  That happens in the outline, the table of scores, the line about a test, a change's message, and the
  reason for a refusal or a failed save. So names with the same long ending may look alike. The files
  always keep whole names.
- On a screen of at least 80 by 24, a change's message takes up to three rows, and counts the scores
  that it has no room for, as in `+31 more`. On a smaller screen it has only one row.
- Alt with a letter, a digit or Backspace may edit the text in a form, as Alt-D does, and otherwise
  does nothing. A terminal sends it as Esc and then that key, so a key that follows Esc at once (within
  about 50 ms) may count as Alt.

## What's proved
The compiler proves the rules below for every input. They are about the grouping inside the program,
so for each of them, what comes before and after is only tested. That means reading and writing the
files, and that opening a grouping gives it every test in the results, each with its own sizes and
verdicts. It also means that a key acts on the row that you selected, with what you typed, and it means
the messages and the drawing of the screen, including the numbers that are printed on it.

- **Scores.** A solution's score is the points of exactly those groups in which it passes every test,
  counting the tests that are inherited through any chain of groups. The judging time is that of
  exactly the tests that the judge reaches, each counted once for a solution. Both always come from
  the grouping as it is now.
- **Comparisons and marks.** The gap from each intended score, and the count of solutions that are as
  intended, are right. A group's heading, or an "all of" row, gets ✗ exactly when the solution doesn't
  earn that group. A grouped test gets the right kind of mark (`·`, `WA`, `WA!` or `wa`). A test has a
  `*` exactly when it's pinned.
- **Doubtful points.** A heading gets a `?` exactly when the solution earns the group, the group has
  points, and the solution fails some test in the results that fits it. Which test the explanation
  names is only tested.
- **Limits.** No group has a test that breaks its size limits, even by inheritance. This is checked
  as a grouping is loaded, and at every change but a drop, which is proved not to need it. The check
  is proved to find a breach whenever there is one, and only then.
- **Changes to the groups.** No change to the groups loses a test, or touches a pin or an intended
  score, and one that's refused does nothing. No group has a test twice as its own, Unused has none
  twice, and no test is both grouped and unused. That groups keep the right inclusions when you
  change one, or reorder or delete a group, is only tested.
- **Moving tests.** A move to a group is refused exactly when the test doesn't fit or is already that
  group's own. Ticking a group in `c` is refused exactly when the test doesn't fit. Unticking,
  reordering tests and filling a group are never refused.
- **Sharing.** Ticking a group puts the test at its end, unticking takes just that test out, and the
  other groups keep their own tests. Filling a group from the others adds exactly their tests that
  fit it and that it neither has nor inherits, in the order that they first appear from the top.
- **Tightening limits.** Once the form is filled in properly, a group's new settings are refused
  exactly when the name is taken or an inherited test breaks the limits. Otherwise just its own tests
  that break them leave, and the rest keep their order. They go, in order, to the end of each group
  that includes it directly and doesn't have them as its own, or to the end of Unused if they're then
  in no group. No other group gains or loses a test, counting those that it inherits.
- **Undo.** One undo takes back a change of a group's settings, with every test in its place and
  order. It's proved that the change adds exactly one step, and that undo restores the grouping kept
  in the latest step. That the step keeps the grouping from just before the change is only tested.
- **The offer.** Dropping all the offered tests together can't fail, changes no trial solution's
  score, and takes no group's last test of its own. A test that's pinned, or that stops a solution, is
  never offered. That all the others are, apart from those that keep a group from being empty, is only
  tested. So are the rows' notes, and the order in which dropped tests join Unused.
- **Saving.** What's handed over to be saved has every group's settings, every test's place and order,
  the pins and the intended scores. If a saved grouping opens with no notice, it has the groups,
  places and intended scores that were read from the file. Each test that's still in the results
  keeps its pin. That a saved grouping does open again is only tested.
- **Opening after a rerun.** Once a grouping opens, each group has exactly the tests that it had in the
  file, own or inherited, that still have results and still fit it. Which groups have them as their
  own, their order, and the notices are only tested.
- **Erasing.** Opening lists as left out exactly the tests and solutions that the file names and that
  have no results. While that list has anything in it, a save writes nothing unless it's told that
  you've agreed, and only a save that succeeds clears it. That the list gets from opening to saving,
  that only `w` agrees, and the numbers in the question are only tested.
- **Unsaved work.** Saving uses the current grouping, and only marks it as saved, or goes on to quit,
  once a file has been written. A save that stops to ask about erasing changes nothing. Any other that
  doesn't go through marks the grouping as unsaved, and `q` alone doesn't quit while it's marked so.
  After an interruption, the program tries to keep a copy if the latest save failed, or if the
  grouping differs, even by an undo, from the one that it remembers opening or saving. That it
  remembers the right one, that it notices the interruption, and where the copy goes are only tested.

## What's only tested
- Random changes are compared with a plain model. That covers what each does, which changes to groups
  are refused, and that every test that could be offered is.
- Random keys on random problems are compared with the model too. That covers the grouping, undo and
  redo, the outline and scores on the screen, the saved file, the explanations of groups and unused
  tests, and the offer's list.
- Tests read both files and the limits that you type, and save and reopen groupings of any shape.
  Opening after the results change is compared with the model.
- Saves are tested with a crash, a power cut, a failing disk and another program's change to the file,
  and with several copies of the program that save or are stopped at once.
- With random long names and paths, on screens from 80 by 24 up, tests check how names are shortened.
  They also check that you can read the reason for a refusal or a failed save, a change's effect, and a
  test's verdict and time.
- Alt is pressed with each letter, each digit and Backspace, on the outline and in every dialog.
- Dialogs, messages, folding and small screens are tested mostly on the example.
- The built program is run on 10,000 tests and 50 solutions. It's also run with those tests shared in
  105,000 rows, with a new limit that sends nearly all of them to 19 groups, and with them passing
  through 20 groups on opening. Its copy of unsaved work is tested when the working folder or the home
  folder can't take it.

To run the proofs and the tests, use `stet prove --thorough` and `stet test --thorough --scripts`.
