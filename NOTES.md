# Notes

## Open questions about the spec
None.

## Rules that must always hold
1. A solution earns a group's points if it passes every test in the group, and only then.
2. A group that includes another has all of that group's tests, even those that it inherits.
3. No group ever has a test that breaks its size limits, not even an inherited one.
4. I can drop all the tests offered for removal together, and no solution's score changes and no
   group is emptied.
5. Every test is either unused, once, or in one or more groups, once among each one's own tests. No
   change loses a test.
6. A pinned test is never offered for removal, and each of a test's rows has a `*` before its name
   exactly when it's pinned.
7. The judging time never counts a test twice for one solution.
8. Changing one group's limits never changes which tests any other group has, counting those that it
   inherits. One undo puts its settings back, and every test in its place and order.
9. After opening, each group has exactly the tests that it had, own or inherited, that still have
   results and still fit it.
10. What I save is what I get back, and my grouping is only shown as saved if it's the one that the
    program last read or wrote. A save that fails leaves the earlier one whole. But if the disk fails
    just after a save has replaced the file, the file may be the earlier save or the new one, whole,
    and the failure is reported.
11. No save erases a test, a pin or an intended score that has no results, unless I've agreed to that.
12. However long the names are, on a screen of at least 80 by 24 I can read why something was refused
    or wasn't saved.
13. Alt with a letter never closes a form or changes my grouping.

## Other rules
These are the ones that neither SPEC.md nor README.md gives.

### Groups
- A group can only include groups above it. So it can't be moved above one that it includes, and
  can't be deleted while another includes it. A deleted group's tests become unused, unless they're
  in another.
- A size limit is an upper bound, which a test may equal. An inclusion that would leave a test too
  large for a group is refused.
- A group with no tests awards its points, and the outline warns of it.
- A test may be a group's own even where it's also inherited. The group's explanation then counts it
  once, as inherited, and `e` still refuses limits that it breaks.
- New limits take out a group's own tests even if they're pinned, or none is left. The message counts
  the tests that left.
- Points and intended scores are whole numbers, and the groups needn't add up to 100. Points and
  milliseconds go up to 2^32 - 1, and sizes to 2^63 - 1.

### Moving tests
- Moving to a group moves only the selected row, and each group orders its rows separately. Moving to
  Unused takes the test out of every group.
- The lists that `m` and `c` open have each place's number before its name, and a group that the test
  doesn't fit gives the reason. In `m`, 0 is the unused tests, so a group may be named Unused.
- `c` has `[x]` by each group that has the test as its own, and Space ticks or unticks it. Out of its
  last group, the test becomes unused. The list stays on that test until Enter or Esc, and neither
  takes a change back. If the selected row goes, the cursor moves to the test's first row, and unfolds
  its place. With no groups, the list doesn't open.
- `F` adds tests at the group's end, and they also stay where they were. If there are none, it says so.
- Each `F`, and each Space in `c`, is one step for undo. Undo goes back to the start of the run. It
  isn't saved, and nor is which groups are folded.

### Judging and the offer
- The judge takes the groups from the top, leaves a group at a solution's first failure, and skips a
  group if the solution failed one that it includes. When it reaches a test again, it uses the earlier
  result, so a failure stops the solution in that group too. The judging time adds up the recorded
  times of its runs, over all the trial solutions.
- A row's marks and "catches" are about that row's group. `n` visits every row that stops a solution.
- A `?` doesn't affect the score. The heading's explanation names the first test from the top that
  casts the doubt, grouped or unused. An "all of" row doesn't show or explain it.
- A test catches something new if the judge stops a solution at it, in any group. So the offer
  depends on the order, and isn't always the largest one possible.
- A test is offered whole or not at all. Those that are pinned or catch something new are kept. Then,
  from the top, a group whose own tests would still all go keeps its first, and only that row says
  `keeps group`. A row that's kept only for another group's sake says `kept elsewhere`.
- The offer lists each test once, under the first group that has it. Dropped tests leave every group,
  and join Unused in the order of their first rows. They aren't judged, and can be moved back.

### The files
- A results file is refused, with the line at fault, if a test lacks a result for a solution, or if a
  size's name has a comma, a `<` or a line break (LF or CR). Other odd characters, such as a tab, are
  allowed, and can be pasted into a limit.
- A grouping's file lists a shared test under each of its groups. It's refused if it has a test twice
  in one place, or both grouped and unused, or a limit on a size that the results don't have.
- Opening leaves the file untouched until a save. It takes the groups from the top, and hands on the
  tests that no longer fit one as `e` does, with their pins. Those that are left in no group go to the
  start of Unused, in the order of their first rows. Such a test gets a notice, with the limit that it
  breaks, for each group that it leaves and that had it as its own in the file. The last one also names
  all the groups that it ended up joining, or says that it's unused.
- A save first asks about erasing, if it has to. That question counts each test and solution once, and
  only `w` goes on. Esc there changes nothing, so Ctrl-C keeps no copy of a grouping that wasn't edited.
  The save then asks about overwriting, if something else has changed the file. After it stops there
  or fails, the grouping counts as unsaved until a save succeeds, even if it's undone or was never
  edited. Quitting asks if the grouping is unsaved.

### The screen
- A long name or path gives way to the text around it, the longest first, down to 12 columns:
  - A refusal, a failed save or a reason in `m` or `c` takes the rows that it needs, and its names give
    way once it would fill three.
  - In a change's message, the names give way before the last scores do. Its other words and the effect
    on judging time always show, from 80 by 24 up. Any other message has one row.
  - In the outline and in the line about the selected test, the names give way before the sizes lose
    their end. That line keeps its verdict and time. The explanation of a `?` shortens its names too.
- The table of scores gives a solution's name up to a third of the screen's width, or 24 columns if
  that's more. "Stopped by" names each test once. It has as many as fit whole, or else the end of the
  first, and then the number of the others, as in `+2`.
- Outside a form, Alt with a letter, a digit or Backspace doesn't even clear the message.
