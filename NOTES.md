# Notes

## Open questions about the spec
- **What does the judge skip?** The spec has reordering and a total judging time, but no rule that
  joins them. Here the judge takes the groups from the top, leaves a group at a solution's first
  failure, and skips a group if the solution failed one that it includes. An inherited test isn't
  run again. A judge that always runs every test would take longer than the total shown.
- **Does a group with no tests award its points?** Here it does, since no test in it is failed. The
  outline warns of such a group.
- **Can a test be in two groups?** Here only by inheritance. Each test has one home.

## Rules that must always hold
1. A solution earns a group's points if it passes every test in the group, and only then.
2. A group that includes another has all of that group's tests, even those that it inherits.
3. No group ever has a test that breaks its size limits, not even an inherited one.
4. I can drop all the tests offered for removal together, and no solution's score changes.
5. Moving, reordering and dropping tests never loses a test or makes two of one.
6. What I save is what I get back, and a save that fails leaves the earlier one whole.
