# Notes

## Open questions about the spec
One is open:
- **Should a run that can't save its results name the ignored columns?** For now it does, before it
  says what failed, since exit code 4 isn't a refusal and some lists may have been saved.

The owner has settled every question in REVIEWS.md, in favor of what the program now does, and these
ten:
- **A unit that both the x and y headings name is the file's own,** so `--units` isn't needed. One
  heading alone isn't enough.
- **A wrong quantity doesn't block a list.** It's reported, the run exits with 1, and the lists are
  still written from the positions.
- **A variant can settle a clash in the parts list.** One that substitutes or omits the position
  gets its list, and the clash in the parts list is still reported.
- **A part against an omission is a clash.**
- **Where the files disagree, nothing is guessed.** A position with no part, no placement or two
  different placements is left off the list and reported. So a list can be short, or have no checks
  at all, with exit code 1.
- **Other marks for an omission or a side are read.** They're a Fitted or Populate column, an
  omission word among a part's words, and the heading TB. The part `NC` is refused unless it's
  marked omitted. The placement file's omissions are reported where a parts line has a part.
- **Two positions at one spot don't clash.** An empty check gives way to a present check there, and
  is reported. That's a deliberate exception to the spec.
- **A panel can have a flipped board.** One whose side is bottom is turned over about its own origin
  before it turns and moves, so a list's side column is the panel's side.
- **There's a largest board.** The parts list and the variants file may each name 1,000,000
  positions, counting repeats.
- **People read disagreements.csv in spreadsheets,** so it has a byte-order mark. The lists have
  none.

## Rules that must always hold
1. A parts line whose quantity isn't its count of distinct positions is always reported.
2. A variant in which two different parts claim a position gets no list, and every other variant
   gets one, or with `--flip` one for each side.
3. A check asks for exactly what the variant calls for: its own substitution or omission, or else
   the parts list's part. A spot is checked as empty only if its part was deliberately omitted.
4. No position goes missing silently: it's on the list, or it's among the disagreements.
5. Every board of the panel gets every check once, at the right place and rotation, whatever units
   the files use.
6. A list from an earlier run, whether single or for a side, is never left beside this run's
   disagreements, and no input is ever overwritten, however the output folder is written.
7. A position that a variant omits, itself or through the parts list, is never checked as present on
   its list.
8. No list asks for one spot of a board to be both filled and empty.
9. An omitted position with one placement gets its empty check in every unblocked variant where no
   part fills that spot. Where a part does, the report says so.
10. Between them, a variant's two side lists have each check of its single list exactly once, and
    nothing else. Turning the panel back gives that check's exact place and rotation.
11. With `--size`, a placement line is reported as `off_panel` exactly when it lands outside the
    panel on some board.
12. `--size` by itself changes no list, and `--flip` changes no disagreement.
13. Without `--size` and `--flip`, files that were accepted before those options came get the same
    lists, report, summary and exit code.
14. Files that were accepted before `--units` and the design tools' headings came get the same
    lists, report, summary and exit code, with or without a valid `--units`.
15. `--units` never changes how the panel file or `--size` is read.
16. No length is read in a unit other than one that its own heading names.
17. In a run that saves its results, every column of every input is either read or named on standard
    error, never both.

## Other rules
- Positions are compared in capitals, and leading zeros count, so r1 is R1 but R01 isn't. A name has
  letters, digits, `_`, `$` and `+`, begins with a letter or a digit, and has at least one letter.
- A position that's repeated within one line counts once, and isn't a disagreement by itself.
- A line that repeats a position or a spot is compared with the first line that had it. So 10k, 22k
  and 10k at one position give `conflicting_parts` and then `listed_twice`, and still block.
- Only a present check fills a spot, so a part that's left off for `conflicting_placements` doesn't.
  If several fill one, `spot_filled` names the first on the list.
- A range is refused if it runs backward, or its ends differ in prefix or in leading zeros.
- Spaces of any kind and invisible marks are dropped from both ends of a heading or a cell. Any kind
  of space separates positions. Otherwise parts are compared exactly, so 10m and 10M conflict.
- DNF, DNI and OMIT mean the same as DNP, as a part or as a heading, in capitals or not. A blank
  part is refused, unless its row is marked as omitted.
- A mark that can't be read is refused, even beside the part DNP. Any kind of space separates a
  part's words, and a backslash doesn't. Only a whole part is taken for `NC`, so `relay NC` is a
  part.
- A row that only declares a variant may have a blank mark, or one that means fitted. Any other mark
  with no position is refused.
- A placement's mark isn't compared with the variants. Nor is it a disagreement if the placement
  file fits what the parts list omits.
- An omitted line's quantity also has to equal its count of positions.
- A parts line with no positions, such as a screw, has a wrong quantity unless that's 0. A placement
  with no parts line, such as a fiducial, is reported like any other.
- Lengths are rounded to the nanometer and rotations to a thousandth of a degree, with halves going
  away from zero. A decimal comma, an exponent or a length beyond 10^12 mm is refused.
- Without a side column every position or board is on top. With one, a blank side is refused.
- A variant's name has letters, digits, `-`, `_` and `.`, and begins with a letter or a digit. Two
  names that differ only in case are refused.
- Two boards with the same name, or the same origin, rotation and side, are refused. Other overlaps
  aren't noticed, since no file gives a board's outline.
- A size has a small `x`, no spaces, and just one unit, which may be in capitals. It's checked
  before any file is read.
- `off_panel` goes by a placement's x and y alone, since no file gives a part's outline. It comes
  after the line's other rows about the whole board.
- A bottom check that's off the panel is mirrored like any other, so its x or y may be negative.
- Cells may be separated by commas, semicolons, tabs or bars. Headings ignore case, and some have
  other usual spellings, such as Qty and Designator. Two headings for one column are refused, except
  that a plain x or y wins over a design tool's heading.
- The brackets after an x or y heading run from its first `(` to a `)` at its end, so
  `X (pad) (mm)` and `X ((mm))` are refused.
- `--units` may be in capitals, and is checked before any file is read.
- Blank rows are skipped, even above the headings. Any other row needs a cell for each heading.
- A file with no rows is refused. The first line that can't be read stops the run.
- A list is in the panel file's order of boards, and then by position, with each number in a name
  counting by its value, so R2 is before R10.
- The report has the parts list's rows by line, then the placement file's, and then each variant's.
- A list has each part exactly as given. In disagreements.csv, a cell that a spreadsheet would run
  as a formula gets a `'` before it.
- In an ignored heading, CR LF is one line break, and so is each of Unicode's others. Any other
  control character but a tab is shown as an escape, such as `\x1b`.
- If the summary can't be printed, the exit code is still the saved results'. Standard error says
  so, unless a pipe's reader has left.
- A second run on the same output folder waits for the first.
