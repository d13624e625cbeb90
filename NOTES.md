# Notes

## Open questions about the spec
None.

## Rules that must always hold
1. A solution earns a group's points if it passes every test in the group, and only then.
2. A group that includes another has all of that group's tests, even those that it inherits.
3. No group ever has a test that breaks its size limits, not even an inherited one.
4. I can drop all the tests offered for removal together, and no solution's score changes.
5. Moving, reordering and dropping tests never loses a test or makes two of one.
6. What I save is what I get back, and a save that fails leaves the earlier one whole. But if the disk
   fails just after a save has replaced the file, the file may be the earlier save or the new one,
   whole, and the failure is reported.
7. A pinned test is never offered for removal.
8. My grouping is only shown as saved if it's the one that the program last read or wrote.
9. However long the names are, on a screen of at least 80 by 24 I can read why something was refused
   or wasn't saved.
10. A test's row has a `*` before its name exactly when the test is pinned.

## Other rules
- The judge takes the groups from the top, leaves a group at a solution's first failure, and skips a
  group if the solution failed one that it includes. An inherited test isn't run again.
- A group with no tests awards its points, and the outline warns of it.
- A test has one home, for now. It's in other groups only by inheritance.
- A group can only include groups above it. So it can't be moved above one that it includes, and
  can't be deleted while another includes it. A deleted group's tests become unused.
- A size limit is an upper bound, which a test may equal. A change of limits or inclusions that would
  leave a test too large for a group is refused.
- Points and intended scores are whole numbers, and the groups needn't add up to 100. Points and
  milliseconds go up to 2^32 - 1, and sizes to 2^63 - 1.
- A test catches something new if the judge stops a solution at it. So the offer depends on the
  order, and isn't always the largest one possible.
- If all of a group's own tests would be offered, its first is kept.
- A dropped test becomes unused, and isn't judged. It can be moved back.
- The judging time is the sum of the recorded times of the runs that the judge makes, over all the
  trial solutions.
- Every test needs a result for every solution, or the results file is refused with the line at fault.
- A results file is refused if a size's name has a comma, a `<` or a line break (LF or CR). Other odd
  characters, such as a tab, are allowed, and can be pasted into a limit.
- If the results have changed since a save, new tests and those that no longer fit become unused, and
  missing tests and solutions are left out. Each is announced, and the file is untouched until a save.
  A limit on a size that the results don't have is an error.
- Saving asks first if something else has changed the file, and quitting asks if there are unsaved
  changes.
- After a save fails, or stops to ask about overwriting, the grouping counts as unsaved until one
  succeeds, even if it's undone or was never edited. Ctrl-C then keeps a copy.
- Undo goes back to the start of the run. It isn't saved, and nor is which groups are folded.
- A refusal, a failed save or a reason in the list that `m` opens takes the rows that it needs. Once
  it would fill three, its longest names and paths lose their start, down to 12 columns. Other
  messages stay on one row.
- The line about the selected test keeps its verdict and time. The test's and the solution's names
  give way first, down to 12 columns each, and then the sizes lose their end.
- The table of scores gives a solution's name up to a third of the screen's width, or 24 columns if
  that's more. In the outline, a test's name gives way before its sizes do, down to 12 columns.
- "Stopped by" has as many tests as fit whole, or else the end of the first, and then the number of
  the others, as in `+2`.
- A group may be named Unused. The list that `m` opens has each place's number before its name, as
  the outline does, with 0 for the unused tests.
