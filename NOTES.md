# Notes

## Open questions about the spec
- **Does a wrong quantity block a list?** The spec says that a quantity "must equal" the count of
  positions, but names only a clash as blocking. So a wrong quantity is reported, the run exits
  with 1, and the lists are still written from the positions.
- **Can a variant settle a clash in the parts list?** The spec blocks "that variant's output", so a
  clash is judged after the variant's changes. A variant that substitutes or omits the position
  gets its list, and the clash in the parts list is still reported.
- **Is a part against an omission a clash?** It's taken as one, since nobody could say whether the
  spot should be filled.
- **What is checked where the files disagree?** Nothing is guessed. A position with no part, no
  placement or two different placements is left off the list and reported.

## Rules that must always hold
1. A parts line whose quantity isn't its count of distinct positions is always reported.
2. A variant in which two different parts claim a position gets no list, and every other variant
   gets one.
3. A check asks for exactly what the variant calls for: its own substitution or omission, or else
   the parts list's part. A spot is checked as empty only if its part was deliberately omitted.
4. No position goes missing silently: it's on the list, or it's among the disagreements.
5. Every board of the panel gets every check once, at the right place and rotation, whatever units
   the files use.
6. A list from an earlier run is never left beside this run's disagreements, and no input is ever
   overwritten.

## Other rules
