# Reviews

## 2027-01-09, at c661e17
No bug found.

### What I tried
All of it was in the built program, on a terminal.
- 400 runs of up to 150 random changes, with undo and redo, against a separate model written from
  NOTES.md and the ticket. Each saved file matched, and came back the same after reopening.
- Tightening limits: at a test's exact size, until a group is empty and back again, over an inherited
  test, and on sizes with a space, a tab, `≤` or `=` in their names.
- Results with a byte-order mark, CRLF, blank lines, no tests, a size above 2^53, and names with
  quotes, line breaks, escape codes or wide characters. Both files cut short, swapped or given twice,
  and groupings with unknown or repeated keys.
- Saving through a link or a dangling link, into a missing folder, from two copies of the program,
  and after the file, its link or its folder was replaced.
- Unsaved work at Ctrl-C, four signals and a closed terminal. Also a kill or a closed terminal after
  Ctrl-Z, and opening the copy that was kept.
- Clicks, pastes and stray keys with a dialog open, and screens from 1 by 1 to 300 by 80.
- 10,000 tests with 50 solutions, and a chain of 1,000 groups. Each run took under a second.

### For the owner to decide
Each of these looks deliberate, but could hurt a user. The first two start from the example.

1. **Should Alt with a letter, in a form, change the grouping?** It's taken as Esc and then that
   letter. On the heading of full, press `e` and then Alt-D, which deletes a word in a shell. The form
   closes, and the message is `Deleted full.` On small, Alt-F (forward a word) throws away what was
   typed and moves zigzag-s into the group. `u` takes the change back, but doesn't bring back what was
   typed. Neither README.md nor NOTES.md mentions this.
2. **Should a test that outgrows its group stay in the larger ones, as it does with `e`?** Change the
   n of heavy-m to 5001 in the results, and open the grouping. The test becomes unused, so full loses
   it too, though it fits there. Lowering a limit by hand in the JSON file does the same. A notice
   says that the test is now unused, but not that full has lost it. NOTES.md allows this, and the
   last ticket left opening a file as it was.
3. **Should quitting check that the file is still there?** Save, remove the file from outside, and
   press `q`. The program leaves without a warning, and the grouping is gone. README.md says so, and
   the owner has accepted it before.
4. **Should names with the same long ending be told apart?** At 80 columns, `a/` and `b/` before the
   same 70 characters look alike in the outline and in the line about the test, so the wrong one could
   be moved. README.md says so.
