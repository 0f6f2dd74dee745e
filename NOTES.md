# Notes

## Rules that must always hold
1. A parts line whose quantity isn't its count of distinct positions is always reported.
2. A variant in which two different parts, or a part and an omission, claim a position gets no list.
   Every other variant gets one, or with `--flip` one for each side.
3. A check asks for exactly what the variant calls for: its own substitution or omission, or else
   the parts list's. So a spot is checked as empty only if its part was deliberately omitted, and an
   omitted position is never checked as present.
4. No list asks for one spot of a board to be both filled and empty. An omitted position with one
   placement gets its empty check in every unblocked variant, unless a part fills that spot. Then
   the report says so. That's a deliberate exception to the spec.
5. No position goes missing silently: it's on the list, or it's among the disagreements.
6. Every board of the panel gets every check once, at the right place and rotation, whatever units
   the files use.
7. No length is read in a unit other than one that its own heading names, and `--units` never
   changes how the panel file or `--size` is read.
8. Between them, a variant's two side lists have each check of its single list exactly once, and
   nothing else. Turning the panel back gives that check's exact place and rotation. `--flip`
   changes no disagreement.
9. With `--size`, a placement line is reported as `off_panel` exactly when it lands outside the
   panel on some board. `--size` by itself changes no list.
10. A list from an earlier run, whether single or for a side, is never left beside this run's
    disagreements, and no input is ever overwritten, however the output folder is written.
11. Unless a run is refused, every column of every input is either read or named on standard error,
    never both.

## Other rules
- Positions are compared in capitals, and leading zeros count, so r1 is R1 but R01 isn't. A name has
  letters, digits, `_`, `$` and `+`, begins with a letter or a digit, and has at least one letter.
- A position that's repeated within one line isn't a disagreement by itself.
- A line that repeats a position or a spot is compared with the first line that had it. So 10k, 22k
  and 10k at one position give `conflicting_parts` and then `listed_twice`, and still block.
- Only a present check fills a spot, so a part that's left off for `conflicting_placements` doesn't.
  If several fill one, `spot_filled` names the first on the list.
- A range is refused if it runs backward, or its ends differ in prefix or in leading zeros.
- Spaces of any kind and invisible marks are dropped from both ends of a heading or a cell. Any kind
  of space separates positions. Otherwise parts are compared exactly, so 10m and 10M conflict.
- The dnp column may also be headed DNF, DNI or OMIT.
- A blank part is refused, unless its row is marked as omitted.
- A mark that can't be read is refused, even beside the part DNP. Any kind of space separates a
  part's words, and a backslash doesn't. Only a whole part is taken for `NC`, so `relay NC` is a
  part.
- A row that only declares a variant may have a blank mark, or one that means fitted. Any other mark
  with no position is refused.
- A placement's mark isn't compared with the variants. Nor is it a disagreement if the placement
  file fits what the parts list omits.
- An omitted line's quantity also has to equal its count of positions.
- A parts line with no positions, such as a screw, has a wrong quantity unless that's 0. A placement
  with no parts line, such as a fiducial, is reported like any other.
- Lengths are rounded to the nanometer and rotations to a thousandth of a degree, with halves going
  away from zero. A decimal comma, an exponent or a length beyond 10^12 mm is refused.
- Without a side column every position or board is on top. With one, a blank side is refused.
- A variant's name has letters, digits, `-`, `_` and `.`, and begins with a letter or a digit. Two
  names that differ only in case are refused.
- Two boards with the same name, or the same origin, rotation and side, are refused. Other overlaps
  aren't noticed, since no file gives a board's outline.
- A size has a small `x`, no spaces, and just one unit, which may be in capitals. It's checked
  before any file is read.
- `off_panel` goes by a placement's x and y alone, since no file gives a part's outline. It comes
  after the line's other rows about the whole board.
- A bottom check that's off the panel is mirrored like any other, so its x or y may be negative.
- Cells may be separated by commas, semicolons, tabs or bars. Headings ignore case, and some have
  other usual spellings, such as Qty and Designator. Apart from x and y in the placement file, two
  headings for one column are always refused.
- The brackets after an x or y heading run from its first `(` to a `)` at its end, so
  `X (pad) (mm)` and `X ((mm))` are refused.
- `--units` may be in capitals, and is checked before any file is read.
- Blank rows are skipped, even above the headings. Any other row needs a cell for each heading.
- A file with no rows is refused.
- A refusal names one fault. The files are read in the order parts, placements, variants, panel.
  Within a file, bad headings come first, then the first row with broken quotes or the wrong number
  of cells, and then the first bad cell. So a short row is named before a bad cell above it.
- A list is in the panel file's order of boards, and then by position, with each number in a name
  counting by its value, so R2 is before R10.
- The report has the parts list's rows by line, then the placement file's, and then each variant's.
- A list has each part exactly as given. In disagreements.csv, a cell that a spreadsheet would run
  as a formula gets a `'` before it.
- In an ignored heading, CR LF is one line break, and so is each of Unicode's others. Any other
  control character but a tab is shown as an escape, such as `\x1b`.
- A run that exits with 4 names the ignored columns before it says what failed.
- If the summary can't be printed, the exit code is still the saved results'. Standard error says
  so, unless a pipe's reader has left.
- A second run on the same output folder waits for the first.
