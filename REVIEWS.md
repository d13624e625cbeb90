# Reviews

## 2027-01-09, at c661e17
No bug found.

### What I tried
All of it was in the built program, on a terminal.
- 400 runs of up to 150 random changes, with undo and redo, against a separate model written from
  NOTES.md and the ticket. Each saved file matched, and came back the same after reopening.
- Tightening limits: at a test's exact size, until a group is empty and back again, over an inherited
  test, and on sizes with a space, a tab, `≤` or `=` in their names.
- Results with a byte-order mark, CRLF, blank lines, no tests, a size above 2^53, and names with
  quotes, line breaks, escape codes or wide characters. Both files cut short, swapped or given twice,
  and groupings with unknown or repeated keys.
- Saving through a link or a dangling link, into a missing folder, from two copies of the program,
  and after the file, its link or its folder was replaced.
- Unsaved work at Ctrl-C, four signals and a closed terminal. Also a kill or a closed terminal after
  Ctrl-Z, and opening the copy that was kept.
- Clicks, pastes and stray keys with a dialog open, and screens from 1 by 1 to 300 by 80.
- 10,000 tests with 50 solutions, and a chain of 1,000 groups. Each run took under a second.

### For the owner to decide
Each of these looks deliberate, but could hurt a user. The first two start from the example.

1. **Should Alt with a letter, in a form, change the grouping?** It's taken as Esc and then that
   letter. On the heading of full, press `e` and then Alt-D, which deletes a word in a shell. The form
   closes, and the message is `Deleted full.` On small, Alt-F (forward a word) throws away what was
   typed and moves zigzag-s into the group. `u` takes the change back, but doesn't bring back what was
   typed. Neither README.md nor NOTES.md mentions this.
2. **Should a test that outgrows its group stay in the larger ones, as it does with `e`?** Change the
   n of heavy-m to 5001 in the results, and open the grouping. The test becomes unused, so full loses
   it too, though it fits there. Lowering a limit by hand in the JSON file does the same. A notice
   says that the test is now unused, but not that full has lost it. NOTES.md allows this, and the
   last ticket left opening a file as it was.
3. **Should quitting check that the file is still there?** Save, remove the file from outside, and
   press `q`. The program leaves without a warning, and the grouping is gone. README.md says so, and
   the owner has accepted it before.
4. **Should names with the same long ending be told apart?** At 80 columns, `a/` and `b/` before the
   same 70 characters look alike in the outline and in the line about the test, so the wrong one could
   be moved. README.md says so.

## 2027-01-09, at 35564c4
No bug found. This looked where the review above didn't, and its four questions are still open.

### What I tried
All of it was in the built program, on a terminal.
- What the screen prints. On 90 random problems, 630 screens matched a separate model: every row,
  mark, `?` and note of the outline, the table of scores and the totals. Each problem was also
  reopened with its tests and solutions shuffled, and with tests resized, added or removed.
- 31 keys and replies from other terminals, such as function keys, the keypad and old mouse reports.
  None changed the grouping. Also typing ahead from one form into the next, resizing with a form
  open, and the ends of long, wrapped lists of notices and groups.
- A save that waits on another program's lock, and then times out, or gets Ctrl-C, SIGTERM or a closed
  terminal. A save that passes a limit on file size. The earlier file stayed whole each time.
- Pipes, `-`, a folder, an empty file, a hard link, and long or non-UTF-8 paths as operands. A file, a
  link or a dangling link in place of `unsaved-groupings/`.
- Control characters, NUL, U+FFFF and names such as `null`, through the form and into the saved file.
  Results as spreadsheets export them, and numbers such as `2.5` or `2e5` in the JSON file. Those that
  it can't read are refused with a reason.
- 100,000 tests, 1,000 solutions, 3,000 groups, and 10,000 changes that were then all undone. The
  slowest case took half a second for each key, and was contrived: 30 empty groups with doubts to look
  for, among 10,000 failed tests of which none is smaller than another.

### For the owner to decide
Each of these looks deliberate, but could hurt a user. They all start from the example.

1. **Should the copy of unsaved work have a second place to go?** Start in another folder, make a
   change, remove that folder from outside, and close the terminal. The change is lost without a
   trace, though the grouping's own folder can be written. The same happens if `unsaved-groupings` is
   a file. After Ctrl-C the grouping is printed instead, but a closed terminal can't show it.
   README.md says where the copy goes, and not what happens if it can't go there.
2. **Should a partial rerun erase the other intended scores?** Open the grouping with results for
   model.cpp alone, and press Enter, `q` and `y`. Nothing was edited, but the file has lost five
   intended scores for good. The notices on opening say that they're "left out", and NOTES.md allows
   it, but the question on quitting doesn't say that saving erases them.
3. **Should a change's message wrap?** In the ticket's case 4, on its screen of 100 columns, the
   message ends in `E 20 → 15, F 20…`. So F's new score and the effect on the judging time are cut off.
   The table and the title bar have the new values. NOTES.md keeps such messages to one row.
