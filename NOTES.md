# Notes

## Open questions about the spec
None.

## Rules that must always hold
1. A solution earns a group's points if it passes every test in the group, and only then.
2. A group that includes another has all of that group's tests, even those that it inherits.
3. No group ever has a test that breaks its size limits, not even an inherited one.
4. I can drop all the tests offered for removal together, and no solution's score changes and no
   group is emptied.
5. Every test is either unused, once, or in one or more groups, once among each one's own tests. No
   change loses a test.
6. What I save is what I get back, and a save that fails leaves the earlier one whole. But if the disk
   fails just after a save has replaced the file, the file may be the earlier save or the new one,
   whole, and the failure is reported.
7. A pinned test is never offered for removal.
8. My grouping is only shown as saved if it's the one that the program last read or wrote.
9. However long the names are, on a screen of at least 80 by 24 I can read why something was refused
   or wasn't saved.
10. Each of a test's rows has a `*` before its name exactly when the test is pinned.
11. The judging time never counts a test twice for one solution.
12. Changing one group's limits never changes which tests any other group has, counting those that it
    inherits.
13. After I change a group's settings, one undo puts them back, and every test in its place and order.
14. No save erases a test, a pin or an intended score that has no results, unless I've agreed to that.
15. Alt with a letter never closes a form or changes my grouping.
16. After opening, each group has exactly the tests that it had, own or inherited, that still have
    results and may still enter it.

## Other rules
- The judge takes the groups from the top, leaves a group at a solution's first failure, and skips a
  group if the solution failed one that it includes. When it reaches a test again, it uses the
  earlier result, at no cost in time, and a failure stops the solution in that group too.
- A row's marks and "catches" are about that row's group. `n` visits every row that stops a solution.
- A group with no tests awards its points, and the outline warns of it.
- A test may be among several groups' own tests, even where it's also inherited. It has a row in
  each, ordered separately. A group's explanation counts it once, and as inherited if it's both.
- `c` lists the groups, numbered as in `m`, with `[x]` by each that has the test as its own. Space
  puts it at that group's end, or takes it out, and out of its last group it becomes unused. A group
  whose limits keep it out gives the reason, and refuses it. With no groups, the list doesn't open.
- That list stays on the same test until Enter or Esc, and neither takes a change back. If the
  selected row goes, the cursor moves to the test's first row, and unfolds its place.
- `F` adds to a group's end every test of another group that may enter it, and that it neither has
  nor inherits, in the order of their first rows. They also stay where they were. If there are none,
  it says so. Each `F`, and each Space in `c`, is one step for undo, and reports its effect.
- Moving to a group moves only the selected row, and is refused if that group has the test as its
  own. Moving to Unused takes the test out of every group.
- A group can only include groups above it. So it can't be moved above one that it includes, and
  can't be deleted while another includes it. A deleted group's tests become unused, unless they're
  in another.
- A size limit is an upper bound, which a test may equal. An inclusion that would leave a test too
  large for a group is refused.
- When `e` is accepted, the group's own tests that break the new limits leave it, pinned or not, and
  even if none is left. They go, in their order, to the end of each group that includes it directly
  and doesn't have them as its own. If no group includes it, those that are in no other group join the
  end of Unused. Their pins and other rows stay. The message counts the tests that left.
- New limits that an inherited test breaks are refused, even if it's also the group's own, since rules
  2, 3 and 12 leave it no way out. A form that's refused moves no test.
- Points and intended scores are whole numbers, and the groups needn't add up to 100. Points and
  milliseconds go up to 2^32 - 1, and sizes to 2^63 - 1.
- A test catches something new if the judge stops a solution at it, in any group. So the offer
  depends on the order, and isn't always the largest one possible.
- A test is offered whole or not at all. Those that are pinned or catch something new are kept. Then,
  from the top, a group whose own tests would still all go keeps its first, and only that row says
  `keeps group`. A row that's kept only for another group's sake says `kept elsewhere`.
- The offer lists each test once, under the first group that has it.
- Dropped tests leave every group, and join Unused in the order of their first rows. They aren't
  judged, and can be moved back.
- A heading shows a solution's points with a `?` if it earns the group but fails some test, grouped or
  unused, that may enter it. A group with 0 points has no `?`, and the score is unaffected. The
  heading's explanation names the first such test from the top, and shortens names to fit. An "all
  of" row doesn't show or explain this.
- "May enter" counts the limits of every group that would inherit the test, too.
- The judging time is the sum of the recorded times of the runs that the judge makes, over all the
  trial solutions.
- Every test needs a result for every solution, or the results file is refused with the line at fault.
- A results file is refused if a size's name has a comma, a `<` or a line break (LF or CR). Other odd
  characters, such as a tab, are allowed, and can be pasted into a limit.
- The file lists a shared test under each of its groups. One that has a test twice in one place, or
  both grouped and unused, is refused.
- If the results have changed since a save, new tests become unused, and missing tests and solutions
  are left out. Each is announced, and the file is untouched until a save. A limit on a size that the
  results don't have is an error.
- Opening takes the groups from the top. The tests that may no longer enter one leave it, and keep
  their pins. They go, in their order, to the end of each group that includes it directly and doesn't
  have them as its own, and may have to pass on from there. Those that are left in no group go to the
  start of Unused, in the order of their first rows.
- Such a test gets a notice, with the limit that it breaks, for each group that had it as its own in
  the file. The last one also names all the groups that it ended up joining, or says that it's unused.
- If opening left out a test, a pin or an intended score for lack of results, each save asks first,
  until one succeeds. The question counts those tests and solutions, each once, and only `w` goes on.
  Esc leaves everything as it was, so Ctrl-C then keeps no copy of a grouping that wasn't edited.
- After that, saving asks if something else has changed the file. Quitting asks if there are unsaved
  changes.
- After a save fails, or stops to ask about overwriting, the grouping counts as unsaved until one
  succeeds, even if it's undone or was never edited. Ctrl-C then keeps a copy.
- Outside a form, Alt with a letter, a digit or Backspace doesn't even clear the message.
- Undo goes back to the start of the run. It isn't saved, and nor is which groups are folded.
- A refusal, a failed save or a reason in the list that `m` or `c` opens takes the rows that it
  needs. Once it would fill three, its longest names and paths lose their start, down to 12 columns.
- On a screen of at least 80 by 24, the message of a change, an undo or a redo takes up to three rows.
  To fit, its longest names lose their start, down to 12 columns, and then its last scores give way to
  their number, as in `+31 more`. Its other words and the effect on judging time always show. On a
  smaller screen it stays on one row, as other messages always do.
- The line about the selected test keeps its verdict and time. The test's and the solution's names
  give way first, down to 12 columns each, and then the sizes lose their end.
- The table of scores gives a solution's name up to a third of the screen's width, or 24 columns if
  that's more. In the outline, a test's name gives way before its sizes do, down to 12 columns.
- "Stopped by" names each test once. It has as many as fit whole, or else the end of the first, and
  then the number of the others, as in `+2`.
- A group may be named Unused. The list that `m` opens has each place's number before its name, as
  the outline does, with 0 for the unused tests.
