# boardcheck

Expands a circuit board's parts list, reconciles it with the placement file, and writes an
inspection list for each product variant, along with every disagreement between the files.

Build it with `stet release -o out/boardcheck`, and try it on the example:

    out/boardcheck example/parts.csv example/placements.csv \
      --variants example/variants.csv --panel example/panel.csv --out tmp/results

The example's parts list forgets C3, so it exits with 1 and prints:

    full: 16 checks on 2 boards
    lite: 16 checks on 2 boards
    2 disagreements

Standard error names the one column that wasn't read:

    boardcheck: example/parts.csv: ignored columns: 'description'

## A design tool's export

A placement file can keep its design tool's headings, as `example/exported.csv` does:

    Ref,Val,Package,PosX,PosY,Rot,Side
    "C1","100n","C_0603",10.160000,12.700000,90.000000,top

It has no units column, so give `--units`:

    out/boardcheck example/parts.csv example/exported.csv --units mm --out tmp/results

The parts list still forgets C3, so it prints:

    base: 8 checks on 1 board
    2 disagreements

Standard error now has a second line:

    boardcheck: example/exported.csv: ignored columns: 'Val', 'Package'

## A two-sided job

For a line that inspects the top, turns the panel over and inspects the bottom, give the panel's
size and how it's turned. In this panel, board B lies face down:

    out/boardcheck example/parts.csv example/placements.csv \
      --panel example/two-sided.csv --size 95x40mm --flip left-right --out tmp/results

It prints:

    base top: 8 checks on 2 boards
    base bottom: 8 checks on 2 boards
    2 disagreements

A's R1 is in `base.top.inspection.csv`, and B's is in `base.bottom.inspection.csv`. Once the panel
is turned over, B is just where A was:

    A,R1,present,RC0603-10K,15,10,0,top
    B,R1,present,RC0603-10K,15,10,0,bottom

## Input

Each file is UTF-8 CSV with a row of headings. Columns may come in any order, and others are ignored.
Unless the run is refused, each file with ignored columns gets a line on standard error that names
them all. **Read those lines,** since a side or an omission under an unknown heading, such as
`Board Side`, has no effect. They aren't disagreements, and don't change the exit code.

| File | Columns | A row |
|-|-|-|
| parts | part, quantity, positions, and optionally dnp or fitted | `RC0603-10K,9,"R1-R8, R12"` |
| placements | position, x, y, units (or `--units`), rotation, and optionally side, and dnp or fitted | `C1,400,500,mil,90,top` |
| `--variants` | variant, positions, part, and optionally dnp or fitted | `lite,R3-R4,RC0603-22K` |
| `--panel` | board, x, y, units, rotation, and optionally side | `B,90,35,mm,180` |

- **Positions** are names and ranges (`R1-R8` or `R1-8`), separated by commas, semicolons or spaces.
  The parts list and the variants file may each name 1,000,000 in all, counting repeats. The line
  that goes over is refused.
- **Omissions.** A part with the word DNP, DNF, DNI or OMIT leaves its positions empty on purpose,
  in the parts list or in a variant, whatever its mark. Only spaces, commas, slashes and round
  brackets separate words, so `10k (dnp)` is omitted and `LM-DNI-4` is a part. The part `NC` is
  refused unless its row is marked omitted, since it may mean not connected or normally closed.
- **Marks.** A file may have a dnp column or a fitted (or Populate) column, but not both. Yes is
  `yes`, `y`, `true`, `1` or `x`, and no is `no`, `n`, `false` or `0`, in any case. Under dnp, yes
  omits the part, and no or a blank fits it. Under fitted, yes or `fitted` fits it, no or
  `not fitted` omits it, and a blank is refused. An omission word omits it under either. Other marks
  are refused. The placement file's marks are only compared with the parts list, and change no list.
- **Sides** are top or bottom (`T` or `B`), under the heading side, Layer or TB.
- **Variants.** A row replaces what the parts list says for its positions. A row with only a name,
  such as `full,,`, declares a variant with no changes. With no file there's one variant, `base`.
- **Units** are mm, cm, um, mil or in, and each row has its own. Rotations are in degrees
  counterclockwise. Coordinates and rotations are as seen from the top, even for the bottom side.
- **`--units mm`** gives the units, any of those, for a placement file with no units column. Such a
  file is refused without it, unless its x and y headings both name the unit. It's also refused if
  either names a different one, as with `Center-X(mil)` and `--units mm`. Beside a units column,
  `--units` is ignored, and a blank cell is refused. The panel file and `--size` need their own
  units.
- **Headings for x and y.** In the placement file, x may also be headed `PosX`, `Mid X` or
  `Center-X`, and y `PosY`, `Mid Y` or `Center-Y`. Any heading for x or y there may end with a unit
  in round brackets, as in `Center-X(mm)` or `X (mm)`. A plain `x` or `y` wins, and the other
  spellings for that column are then ignored. Otherwise two headings for it are refused.
- **A unit in a heading.** In the two headings that are used, brackets that hold anything but one
  unit, such as `(in mils)`, `(size)` or `()`, are refused. So are two different units, and a row
  whose units cell differs from either heading's.
- **Panel.** Each board turns about its own origin by a multiple of 90 degrees, and that origin goes
  to x, y. With no file there's one board, `1`, at the origin. A board whose side is bottom is first
  turned over about its origin: x becomes -x, each rotation r becomes 180 - r, and top and bottom
  swap.
- **`--size 160x100mm`** gives the panel's width and height, in any of those units. Both have to be
  above zero. The panel runs from 0,0 to width,height, edges included. With no panel file, it's the
  single board's size.
- **`--flip left-right`** or **`--flip front-back`** says how the line turns the panel over, and
  needs `--size`.
- **An option that's given twice** is refused, even with the same value. `-o` is the same option as
  `--out`.

## Output

`VARIANT.inspection.csv` has a row for each position on each board, in the panel's coordinates:

    board,position,check,part,x_mm,y_mm,rotation,side
    A,R4,present,RC0603-22K,21,10,0,top
    A,U1,empty,,30.4,24.05,45,top

The side is the panel's. With `--flip`, each variant gets `VARIANT.top.inspection.csv` and
`VARIANT.bottom.inspection.csv` instead, even if one has only headings. A clash on either side
blocks both. The top list has the top checks unchanged, and the bottom list has the bottom checks as
the camera sees them:

| `--flip` | x | y | rotation, from 0 to below 360 |
|-|-|-|-|
| left-right | width - x | y | 180 - r |
| front-back | x | height - y | -r |

An empty check is left off a list that has a present check at the same x, y and side of the board,
whatever their rotations. Two present checks at one spot both stay, and so do two empty ones with
none present.

`disagreements.csv` is for spreadsheets, so unlike the lists it begins with a byte-order mark. It
gives the file and line of each problem, and the variant if it concerns just one:

| Problem | Meaning | Effect on the lists |
|-|-|-|
| wrong_quantity | A line's quantity isn't its count of distinct positions | none |
| listed_twice | Two parts lines put the same part at a position | checked once |
| conflicting_parts | Two parts lines put different parts at a position | blocks each variant that doesn't change that position |
| blocked | In this variant, different parts claim a position | the variant has no list |
| not_placed | A position has no placement | not checked |
| not_in_parts | No parts line names a position | checked only in variants that name it |
| placed_twice | Two placement lines for a position agree | checked once |
| conflicting_placements | Two placement lines for a position differ | not checked |
| shared_spot | Two positions have the same x, y and side | none by itself |
| spot_filled | In this variant, a part fills an omitted position's spot | no empty check |
| omitted_in_placements | A placement line is marked omitted, but a parts line gives its position a part | none |
| off_panel | With `--size`, a placement line lands outside the panel, whether or not it's checked. The detail names the first such board | none |

**Give each board design its own output folder.** A run first removes every `*.inspection.csv`
there, so that a blocked or dropped variant can't leave an old list for the line to use.

| Exit code | Meaning |
|-|-|
| 0 | The files agree. |
| 1 | There are disagreements, and every variant has a list. |
| 2 | An argument or a file is wrong. No file was changed, so any lists are an earlier run's. |
| 3 | At least one variant is blocked. The others have their lists. |
| 4 | The results couldn't all be saved. |

## Limits

- Any other wording for an omission, such as `Not Fitted` as a part, is taken for a part's name.
- A remark such as `10k (DNP in lite)` omits the part from every variant that doesn't replace it.
- A misspelled variant is a new one.
- Spots are shared only if they match exactly.
- Stray quotes, or a file that's cut short, can go unnoticed.

## What's proved and what's tested

The proofs begin at the cells of each row, and end at the calls that save the files. So all of the
rules below rely on these steps, which are only tested:

- Accepting valid files, and telling the four files apart.
- Splitting a file into rows and cells, numbering its lines, and finding its columns by heading.
- Reading parts, omissions, sides, a placement's position and the variants file.
- Supplying the variant `base` and the board `1` when there's no file for them.
- Writing the results' headings and the lists' numbers, and getting each file onto the disk whole.

| Proved | Only tested |
|-|-|
| **Shorthand.** Each parts line has the quantity that's written, and just the positions that its names and ranges stand for. No two numbers in a range give the same name. | Splitting a cell into those names and ranges. |
| **Limit.** The parts list's lines have at most 1,000,000 positions between them, and so do the variants' changes. | That repeats within a line count too, and which line is refused. |
| **Units.** Each length in the placement and panel files is read in its row's units, to the nearest nanometer. If the heading of a placement's x or y has brackets, they hold just a unit, and that length is read in it. A placement file with no units column is read in the unit of `--units`, and without that option only if both headings name one. `--units` never applies to the panel file or `--size`. Each rotation is read to a thousandth of a degree, ignoring whole turns. | How long each unit is, how it's spelled, and dropping the spaces around it. |
| **Checks.** A variant has one check for each position that has a part or an omission and exactly one spot, and has no others. The exception is an omission at a spot that a checked part fills. Each check is at its position's spot, and asks for what the variant calls for, or else what the parts list does. So a position that's read as omitted is never checked as present. | |
| **Shared spots.** No list asks for exactly the same spot of one board to be both filled and empty. Each empty check that's left off for that reason has a `spot_filled` row for the variant, at the position's first placement line. | |
| **Blocking.** A variant has no list exactly when two different parts, or a part and an omission, claim one position in it. The report has a `blocked` row for just those variants. | |
| **Nothing is missed.** The report has every wrong quantity, conflict and clash. For the parts list and the placement file, it has every position that's in just one, and every line that repeats a position. It has every variant's change to a position that the parts list lacks, and every placement that's marked omitted though a parts line gives it a part. Of any two positions at one spot, it has at least one. | That no row is repeated, and the order of the rows. |
| **Nothing is made up.** Each row's problem is true of the variant, position, file and line that it names. | What its `detail` says, including any board, position or line there. |
| **No position goes missing.** A variant's list has every position that the parts list, the placement file or that variant names. Otherwise the report says why: it has no part, no placement or different placements, or its spot is filled. | |
| **Panel.** Without `--flip`, a list has one row for each check on each board. The check is turned over if the board lies face down, and then turned and moved exactly as the board is. | Refusing a repeated board, and the order of positions. |
| **Side lists.** With `--flip`, a variant's two lists have each of those rows exactly once between them, and nothing else. Top checks are unchanged, and bottom ones are mirrored as above, so turning the panel back gives the exact place and rotation. `--flip` changes no disagreement. | Which spelling of `--flip` means which turn. |
| **Off the panel.** A placement line is reported as `off_panel` exactly when `--size` is given and the line lands outside the panel on some board. | Reading the width, height and unit of `--size`. |
| **Ignored columns.** A refused run prints no line about them. | That each column is either read or named, never both, and the lines' wording and order. That a line which can't be printed does no harm. |
| **Exit code.** A run that saves its results exits with 3 exactly when a variant is blocked, and with 0 exactly when the files agree. Otherwise it exits with 1. One that can't read or save exits with 2 or 4. | Which of 2 and 4, wrong or repeated arguments, and the printed summary. |
| **Saving.** The old lists are removed, then the report is saved, and then the new lists are. No file is removed or replaced until the system has said that it isn't an input. | That each list gets a file of its own, named for its variant and side. Which names count as old lists, the ways to write the folder's path, and taking turns with other runs. |

A separate model works out every list, every row of the report, the summary and the exit code for
generated boards, and the whole command is compared with it. The built program is run on a million
checks. Simulated kills, power cuts, disk failures and simultaneous runs test that each list is
whole and belongs to the report beside it.

The program isn't proved never to crash. Arithmetic and indexes that the compiler couldn't prove safe
are checked as it runs, and stop it if they're out of range.
