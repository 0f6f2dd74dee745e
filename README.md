# boardcheck

Expands a circuit board's parts list, reconciles it with the placement file, and writes an
inspection list for each product variant, along with every disagreement between the files.

Build it with `stet release -o out/boardcheck`, and try it on the example:

    out/boardcheck example/parts.csv example/placements.csv \
      --variants example/variants.csv --panel example/panel.csv --out tmp/results

The example's parts list forgets C3, so it exits with 1 and prints:

    full: 16 checks on 2 boards
    lite: 16 checks on 2 boards
    2 disagreements

## Input

Each file is UTF-8 CSV with a row of headings. Columns may come in any order, and others are ignored.

| File | Columns | A row |
|-|-|-|
| parts | part, quantity, positions, and optionally dnp | `RC0603-10K,9,"R1-R8, R12"` |
| placements | position, x, y, units, rotation, and optionally side | `C1,400,500,mil,90,top` |
| `--variants` | variant, positions, part | `lite,R3-R4,RC0603-22K` |
| `--panel` | board, x, y, units, rotation | `B,90,35,mm,180` |

- **Positions** are names and ranges (`R1-R8` or `R1-8`), separated by commas, semicolons or spaces.
- **Omissions.** The part `DNP` leaves its positions empty on purpose, in the parts list or in a
  variant. So does `yes` in the parts list's dnp column.
- **Variants.** A row replaces what the parts list says for its positions. A row with only a name,
  such as `full,,`, declares a variant with no changes. With no file there's one variant, `base`.
- **Units** are mm, cm, um, mil or in, and each row has its own. Rotations are in degrees
  counterclockwise. Coordinates and rotations are as seen from the top, even for the bottom side.
- **Panel.** Each board turns about its own origin by a multiple of 90 degrees, and that origin goes
  to x, y. With no file there's one board, `1`, at the origin.

## Output

`VARIANT.inspection.csv` has a row for each position on each board, in the panel's coordinates:

    board,position,check,part,x_mm,y_mm,rotation,side
    A,R4,present,RC0603-22K,21,10,0,top
    A,U1,empty,,30.4,24.05,45,top

`disagreements.csv` gives the file and line of each problem, and the variant if it concerns just one:

| Problem | Meaning | Effect on the lists |
|-|-|-|
| wrong_quantity | A line's quantity isn't its count of distinct positions | none |
| listed_twice | Two parts lines put the same part at a position | checked once |
| conflicting_parts | Two parts lines put different parts at a position | blocks each variant that doesn't change that position |
| blocked | In this variant, different parts claim a position | the variant has no list |
| not_placed | A position has no placement | not checked |
| not_in_parts | No parts line names a position | checked only in variants that name it |
| placed_twice | Two placement lines for a position agree | checked once |
| conflicting_placements | Two placement lines for a position differ | not checked |
| shared_spot | Two positions have the same x, y and side | none |

**Give each board design its own output folder.** A run first removes every `*.inspection.csv`
there, so that a blocked or dropped variant can't leave an old list for the line to use.

| Exit code | Meaning |
|-|-|
| 0 | The files agree. |
| 1 | There are disagreements, and every variant has a list. |
| 2 | An argument or a file is wrong. No file was changed, so any lists are an earlier run's. |
| 3 | At least one variant is blocked. The others have their lists. |
| 4 | The results couldn't all be saved. |

## What's proved and what's tested

Proved, for any lines once they've been read and their positions expanded:
- A variant's checks are withheld exactly when two different parts, or a part and an omission, claim
  one position in that variant.
- Each check asks for what the variant calls for, or else what the parts list does, at the one spot
  that the placements give. So a spot is checked as empty only if a line omits its part.
- In a variant that isn't blocked, each position with a part or an omission and exactly one spot is
  checked once.
- Every wrong quantity is found, and so is every position that's in only one of the parts list and
  the placement file.
- Moving a spot onto a board of the panel is an exact turn and shift.

Only tested: reading the files, expanding ranges, converting units, finding the other kinds of
disagreement, raising no false ones, and carrying the results into the files for every variant and
board. The whole command is compared with a separate model on generated boards, and run on a million
checks. Simulated kills, power cuts, disk failures and simultaneous runs test that each list is
whole and belongs to the report beside it.
