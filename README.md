# boardcheck

An inspection line needs to know what should be at every spot on a circuit board. boardcheck works
that out from the board's parts list, which says what goes at each position, and its placement file,
which says where each position is. It writes an inspection list for each product variant, and a
report of every disagreement between the files.

## Try it

Build the program, and run it on the example, which has two variants and a panel of two boards:

    stet release -o out/boardcheck
    out/boardcheck example/parts.csv example/placements.csv \
      --variants example/variants.csv --panel example/panel.csv --out tmp/results

It names the one column that it didn't read on standard error, and then prints a summary:

    boardcheck: example/parts.csv: ignored columns: 'description'
    full: 16 checks on 2 boards
    lite: 16 checks on 2 boards
    2 disagreements

Each variant now has a list in `tmp/results`. The variant `lite` changes R3 and R4 to 22k and leaves
out U1, so `lite.inspection.csv` has these rows, among others:

    board,position,check,part,x_mm,y_mm,rotation,side
    A,R2,present,RC0603-10K,17,10,0,top
    A,R3,present,RC0603-22K,19,10,0,top
    A,R4,present,RC0603-22K,21,10,0,top
    A,U1,empty,,30.4,24.05,45,top

The example's parts list forgets C3, so the program exits with 1, and `disagreements.csv` says what
to mend:

    variant,problem,position,file,line,detail
    ,wrong_quantity,,parts,3,GRM188-100N has a quantity of 3 but 2 distinct positions
    ,not_in_parts,C3,placements,8,no parts line names it

## What the files hold

The parts list and the placement file come first on the command line, and the other two files are
optional. An option that's given twice is refused, even with the same value. `-o` is the same option
as `--out`.

| File | Columns | A row |
|-|-|-|
| parts | part, quantity, positions, and optionally dnp or fitted | `RC0603-10K,9,"R1-R8, R12"` |
| placements | position, x, y, units, rotation, and optionally side, and dnp or fitted | `C1,400,500,mil,90,top` |
| `--variants` | variant, positions, part, and optionally dnp or fitted | `lite,R3-R4,RC0603-22K` |
| `--panel` | board, x, y, units, rotation, and optionally side | `B,90,35,mm,180` |

Each file is UTF-8 CSV with a row of headings. Columns may come in any order, and others are
ignored. Unless the run is refused, each file with ignored columns gets a line on standard error
that names them all. **Read those lines,** since a side or an omission under an unknown heading,
such as `Board Side`, has no effect. They aren't disagreements, and don't change the exit code.

- **Positions** are names and ranges (`R1-R8` or `R1-8`), separated by commas, semicolons or spaces.
  The parts list and the variants file may each name 1,000,000 in all, counting repeats. The line
  that goes over is refused.
- **Omissions.** A part with the word DNP, DNF, DNI or OMIT leaves its positions empty on purpose,
  in the parts list or in a variant, whatever its mark. Only spaces, commas, slashes and round
  brackets separate words, so `10k (dnp)` is omitted and `LM-DNI-4` is a part. The part `NC` is
  refused unless its row is marked omitted, since it may mean not connected or normally closed.
- **Marks.** A file may have a dnp column or a fitted (or Populate) column, but not both. Yes is
  `yes`, `y`, `true`, `1` or `x`, and no is `no`, `n`, `false` or `0`, in any case. Under dnp, yes
  omits the part, and no or a blank fits it. Under fitted, yes or `fitted` fits it, no or
  `not fitted` omits it, and a blank is refused. An omission word omits it under either. Other marks
  are refused. The placement file's marks are only compared with the parts list, and change no list.
- **Rotations** are in degrees counterclockwise. Coordinates and rotations are as seen from the top,
  even for the bottom side.
- **Sides** are top or bottom (`T` or `B`), under the heading side, Layer or TB.
- **Variants.** A row replaces what the parts list says for its positions. A row with only a name,
  such as `full,,`, declares a variant with no changes. With no file there's one variant, `base`.
- **Panel.** Each board turns about its own origin by a multiple of 90 degrees, and that origin goes
  to x, y. With no file there's one board, `1`, at the origin. A board whose side is bottom is first
  turned over about its origin: x becomes -x, each rotation r becomes 180 - r, and top and bottom
  swap.

### Units

The units are mm, cm, um, mil and in. Each row of the panel file names its own, and so does
`--size`. The placement file's can come from three places:

1. If the file has a units column, each row is in its own cell's unit. A blank cell is refused, and
   `--units` is ignored.
2. Otherwise `--units`, as in `--units mm`, gives the unit of the whole file.
3. Without either of those, the x and y headings both have to name the unit, in round brackets, as
   in `X (mm)` and `Y (mm)`. If they don't, the file is refused.

A heading that names a unit is never overruled. The file is refused if that unit differs from the
other heading's, or from the one that a row would be read in, as with `X (mil)` and `--units mm`.
It's also refused if the brackets hold anything but one unit, such as `(in mils)`, `(size)` or `()`.

## What it writes

`VARIANT.inspection.csv` has a row for each position on each board, in the panel's coordinates and
with the panel's side. The row asks for a part to be `present`, or for an omitted part's spot to be
`empty`.

Where the files disagree, nothing is guessed. A position with no part, no placement or two different
placements is left off the list and reported, so a list can be short or even have no checks. If two
different parts, or a part and an omission, claim one position, that variant is blocked and gets no
list.

An empty check is left off a list that has a present check at the same x, y and side of the board,
whatever their rotations. Two present checks at one spot both stay, and so do two empty ones with
none present.

`disagreements.csv` is for spreadsheets, so unlike the lists it begins with a byte-order mark. It
gives the file and line of each problem, and the variant if it concerns just one:

| Problem | Meaning | Effect on the lists |
|-|-|-|
| wrong_quantity | A line's quantity isn't its count of distinct positions | none |
| listed_twice | Two parts lines put the same part at a position | checked once |
| conflicting_parts | Two parts lines put different parts at a position | blocks each variant that doesn't change that position |
| blocked | In this variant, different parts claim a position | the variant has no list |
| not_placed | A position has no placement | not checked |
| not_in_parts | No parts line names a position | checked only in variants that name it |
| placed_twice | Two placement lines for a position agree | checked once |
| conflicting_placements | Two placement lines for a position differ | not checked |
| shared_spot | Two positions have the same x, y and side | none by itself |
| spot_filled | In this variant, a part fills an omitted position's spot | no empty check |
| omitted_in_placements | A placement line is marked omitted, but a parts line gives its position a part | none |
| off_panel | With `--size`, a placement line lands outside the panel, whether or not it's checked. The detail names the first such board | none |

**Give each board design its own output folder.** A run first removes every `*.inspection.csv`
there, so that a blocked or dropped variant can't leave an old list for the line to use.

| Exit code | Meaning |
|-|-|
| 0 | The files agree. |
| 1 | There are disagreements, and every variant has a list. |
| 2 | An argument or a file is wrong. No file was changed, so any lists are an earlier run's. |
| 3 | At least one variant is blocked. The others have their lists. |
| 4 | The results couldn't all be saved. |

## Reading a design tool's export

A placement file can keep its design tool's headings. Its x may be headed `PosX`, `Mid X` or
`Center-X`, and its y `PosY`, `Mid Y` or `Center-Y`. Any of those may name a unit, as in
`Center-X(mm)`. A plain `x` or `y` wins, and the other spellings for that column are then ignored,
along with their brackets. Otherwise two headings for it are refused.

`example/exported.csv` is the same board as before, as a design tool writes it:

    Ref,Val,Package,PosX,PosY,Rot,Side
    "C1","100n","C_0603",10.160000,12.700000,90.000000,top

It names no unit, so give `--units`:

    out/boardcheck example/parts.csv example/exported.csv --units mm --out tmp/results

Both files now have columns that aren't read, and the parts list still forgets C3, so it prints:

    boardcheck: example/parts.csv: ignored columns: 'description'
    boardcheck: example/exported.csv: ignored columns: 'Val', 'Package'
    base: 8 checks on 1 board
    2 disagreements

## Inspecting both sides

`--size 160x100mm` gives the panel's width and height, which both have to be above zero. The panel
runs from 0,0 to width,height, edges included, and a placement that lands outside it is reported.
With no panel file, it's the single board's size.

If the line inspects the top and then turns the panel over, say how with `--flip`, which needs
`--size`. Each variant then gets `VARIANT.top.inspection.csv` and `VARIANT.bottom.inspection.csv` in
place of its single list, even if one has only headings. A clash on either side blocks both. The top
list has the top checks unchanged, and the bottom list has the bottom checks as the camera sees
them:

| `--flip` | x | y | rotation, from 0 to below 360 |
|-|-|-|-|
| left-right | width - x | y | 180 - r |
| front-back | x | height - y | -r |

In this example, board B lies face down:

    out/boardcheck example/parts.csv example/placements.csv \
      --panel example/two-sided.csv --size 95x40mm --flip left-right --out tmp/results

Its summary has a line for each side:

    base top: 8 checks on 2 boards
    base bottom: 8 checks on 2 boards
    2 disagreements

A's R1 is in `base.top.inspection.csv`, and B's is in `base.bottom.inspection.csv`. Once the panel
is turned over, B is just where A was:

    A,R1,present,RC0603-10K,15,10,0,top
    B,R1,present,RC0603-10K,15,10,0,bottom

## Limits

- Any other wording for an omission, such as `Not Fitted` as a part, is taken for a part's name.
- A remark such as `10k (DNP in lite)` omits the part from every variant that doesn't replace it.
- A misspelled variant is a new one.
- Spots are shared only if they match exactly.
- Stray quotes, or a file that's cut short, can go unnoticed.
- A placement file's part values aren't compared with the parts list.
- The report counts lines, which aren't a spreadsheet's rows once a cell holds a line break.
- `--out missing/../results`, or a result that's a link to outside the folder, exits with 4.

## What's proved and what's tested

The proofs begin at the cells of each row, and end at the calls that save the files. The steps
before and after that are only tested, and every rule below relies on them. Before, the program
tells the four files apart, splits each into numbered rows and cells, and finds its columns by
heading. It reads the parts, the omissions, the sides, each placement's position and the variants
file, and supplies the variant `base` and the board `1` when there's no file for them. Afterward, it
writes the results' headings and the lists' numbers, and gets each file onto the disk whole. It's
also only tested that valid files are accepted.

Each rule below is proved, except for what it says is only tested.

### Reading the files

- **Shorthand.** Each parts line has the quantity that's written, and just the positions that its
  names and ranges stand for. No two numbers in a range give the same name. Splitting a cell into
  those names and ranges is only tested.
- **The limit.** The parts list's lines have at most 1,000,000 positions between them, and so do the
  variants' changes. It's only tested that repeats within a line count too, and that the right line
  is refused.
- **Units.** Each length in the placement and panel files is read in its row's units, to the nearest
  nanometer. If the heading of a placement's x or y has brackets, they hold just a unit, and that
  length is read in it. A placement file with no units column is read in the unit of `--units`, and
  without that option only if both headings name one. `--units` never applies to the panel file or
  `--size`. Each rotation is read to a thousandth of a degree, ignoring whole turns. Each unit's
  length and spellings are only tested, and so is dropping the spaces around it.

### The lists

- **Checks.** A variant has one check for each position that has a part or an omission and exactly
  one spot, and has no others. The exception is an omission at a spot that a checked part fills.
  Each check is at its position's spot, and asks for what the variant calls for, or else what the
  parts list does. So a position that's read as omitted is never checked as present.
- **Shared spots.** No list asks for exactly the same spot of one board to be both filled and empty.
  Each empty check that's left off for that reason has a `spot_filled` row for the variant, at the
  position's first placement line.
- **Blocking.** A variant has no list exactly when two different parts, or a part and an omission,
  claim one position in it. The report has a `blocked` row for just those variants.
- **The panel.** Without `--flip`, a list has one row for each check on each board. The check is
  turned over if the board lies face down, and then turned and moved exactly as the board is. The
  order of the positions is only tested, and so is the refusal of a repeated board.
- **Side lists.** With `--flip`, a variant's two lists have each of those rows exactly once between
  them, and nothing else. Top checks are unchanged, and bottom ones are mirrored as above, so
  turning the panel back gives the exact place and rotation. `--flip` changes no disagreement. It's
  only tested that each spelling of `--flip` means the right turn.

### The report

- **Nothing is missed.** The report has every wrong quantity, conflict and clash. For the parts list
  and the placement file, it has every position that's in just one, and every line that repeats a
  position. It has every variant's change to a position that the parts list lacks, and every
  placement that's marked omitted though a parts line gives it a part. Of any two positions at one
  spot, it has at least one. It's only tested that the rows are in order, and that none is repeated.
- **Nothing is made up.** Each row's problem is true of the variant, position, file and line that it
  names. What its `detail` says is only tested, including any board, position or line there.
- **No position goes missing.** A variant's list has every position that the parts list, the
  placement file or that variant names. Otherwise the report says why: it has no part, no placement
  or different placements, or its spot is filled.
- **Off the panel.** A placement line is reported as `off_panel` exactly when `--size` is given and
  the line lands outside the panel on some board. Reading the width, height and unit of `--size` is
  only tested.

### The run

- **Ignored columns.** A refused run prints no line about them. It's only tested that each column is
  either read or named but never both, that the lines have the right words and order, and that a
  line which can't be printed does no harm.
- **The exit code.** A run that saves its results exits with 3 exactly when a variant is blocked,
  and with 0 exactly when the files agree. Otherwise it exits with 1. One that can't read or save
  exits with 2 or 4. The choice between those two is only tested, and so are the printed summary and
  the refusal of wrong or repeated arguments.
- **Saving.** The old lists are removed, then the report is saved, and then the new lists are. No
  file is removed or replaced until the system has said that it isn't an input. It's only tested
  that each list gets a file of its own, named for its variant and side, that the right names count
  as old lists, that the folder's path can be written in several ways, and that runs take turns.

A separate model works out every list, every row of the report, the summary and the exit code for
generated boards, and the whole command is compared with it. The built program is run on a million
checks. Simulated kills, power cuts, disk failures and simultaneous runs test that each list is
whole and belongs to the report beside it.

The program isn't proved never to crash. Arithmetic and indexes that the compiler couldn't prove
safe are checked as it runs, and stop it if they're out of range.

To check all of this, run `stet prove --thorough` and then `stet test --thorough --scripts`. The
tests of the whole command are in `src/main.tests` and `src/command/`, and the model is in
`src/model/answers.tests`.
