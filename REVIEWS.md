# Reviews

## 2027-01-07, at bc9d436

**No bug found.** I read the code, and tried the built program on:
- 3,000 generated jobs, against a model of my own. Every list, exit code and report row agreed (the
  details and the report's order weren't compared). They covered all twelve problems, exported
  headings, every unit and separator, face-down boards and both flips.
- About 90 handmade cases: odd ranges, the largest numbers, stray quotes, line endings, files given
  twice or cut short, pipes, links, and inputs inside the output folder.
- 20 kills, six runs at once, a write that fails, and an input and a lock that stall for over a
  minute. No list was left partly written.
- A million placements with a million changes, 200 variants of 20,000 positions, 2,000 variants, and
  100,000 boards. The worst took 5.2 s and 772 MB.

### For the owner to decide
Each of these follows the written rules, or isn't covered by them, but could give the line a wrong
list. The likeliest come first. All but the last exit with 0 and print `0 disagreements`.

1. **A side or omission column with an unknown heading is ignored.** `B` under `Board Side` or
   `Side (T/B)` is checked on top, and with `--flip` the bottom list is empty. A panel's `Flipped`
   column flips nothing. `DNP` under `Do not populate`, `DNP?` or `Populated` is checked as present.
   This is likelier now that exports aren't edited by hand. Should such a file be refused, or the
   ignored headings be shown?
2. **Other ways to write an omission are taken for parts.** `Do Not Populate`, `Not Fitted`, `N/C`,
   `[DNP]`, `DNP: 10k` and `10k_DNP` are all checked as present, so a good board fails. Should they
   be refused, as `NC` is?
3. **A file can name one unit and be read in another.** `--size` doesn't notice if that shrinks the
   board. Should these be refused? They belong with the open question in NOTES.md.
   - 10 under `X (in mm)` or `X (millimeters)`, with `--units mil`, becomes 0.254 mm.
   - 1000 under `X (mil)`, with `mm` in the units column, becomes 1000 mm.
   - 1000 with `mil` in a `UOM` column, and `--units mm`, becomes 1000 mm.
4. **If an option is given twice, the first is dropped.** `--variants lite.csv --variants pro.csv`
   writes only the second file's lists. Should that be refused?
5. **Two ditto marks swallow a row.** Under `variant,positions,part,note`, the lines `lite,R1,DNP,"`
   and `lite,R2,DNP,"` are one valid CSV row with a two-line note, so R2 is checked as present. In
   the panel file, the same loses a whole board. Should a cell that holds a whole row be reported?
6. **A file that's cut short can be read as whole.** A last rotation of `270` that's cut to `27` is
   checked at 27 degrees, and a variant's `DNP` that's cut to `DN` becomes a part. Should a last line
   with no line ending get a warning? That wouldn't catch a variants file that's cut between lines.
7. **Spots are shared only if they match to the nanometer.** With R1 fitted at x = 10.0076 mm and R2
   omitted at 10.008 mm, the list has both checks, and no board can pass. Should there be a
   tolerance? Overlapping boards can do the same, which you've chosen to leave unreported.
8. **A placement marked as fitted isn't compared with the parts list.** If the parts list says `DNP`,
   the spot is checked as empty. The opposite case is reported. Should this one be?
9. **An empty check can stay under a fitted part.** If R1 has two placements that differ only in
   rotation, and R2 is omitted at that spot, the list has just R2's empty check, which a good board
   fails. The run exits with 1, and reports `conflicting_placements` and `shared_spot`. Should the
   empty check give way?

## 2027-01-07, at eeae114

**One small bug found.** I read the code, and tried what the last review didn't:
- The report's details, order and line numbers, and the summary, against a model of my own on 2,000
  generated jobs. They had all twelve problems, cells of several lines, blank rows and mixed line
  endings. All agreed, and so did their lists.
- Rules 13 and 14 of NOTES.md, against builds from before each ticket (f50ce8e and 91945e9). Those
  jobs got the same answers. For rule 14, so did 2,616 placement files whose headings were made to
  mislead the choice of separator.
- About 55 ways to write a path or an option, links and odd names in the output folder, long
  variant names, and SIGINT, SIGTERM and SIGHUP during a save.
- About 45 handmade files, mostly with ignored columns that contradict another file, or with
  ordinary text that resembles a heading or an omission.
- Many variants of the largest board. 20 variants of a million positions took 20 s and 2.7 GB.

### Bug: an output folder that ends in `/.` is refused
- **Input:** `boardcheck example/parts.csv example/placements.csv --out results/.`, whether or not
  `results` exists. `./.` and `"$PWD/."` do the same. A script gets such a path from `"$PWD/$dir"`
  when `dir` is `.`.
- **Right answer:** the same as for `--out results`, which is the same folder: a list of 8 checks,
  the report, and exit code 1. `.`, `results/` and `results/./` all work.
- **What it did:** it made the folder, saved nothing, left any earlier run's lists, and exited with
  4. The message doesn't name the folder: `the results are incomplete: (an invalid path, such as one
  with a name that's empty, . or .., or contains a slash): the path or the operation is invalid`.

### For the owner to decide
These are in addition to the nine above. Each follows the written rules, or isn't covered by them.
The likeliest come first. Unless it says otherwise, each exits with 0 and prints `0 disagreements`.

10. **The placement file's parts aren't compared with the parts list.** Where the parts list has 10k
    at R1 and R2, and an export's `Val` (or `part`) column has `22k` and `DNP`, both are checked as
    10k. A side column in the parts list isn't compared either. The spec asks for "all disagreements
    between the files". Should these be reported? A value often isn't a part number, so it may be
    that only `DNP` can be.
11. **A variant column is ignored in the parts list and the panel file.** With the variants `lite`
    and `pro`, a parts line that has `pro` under `variant` is checked as present in both. A board
    that's marked `lite` gets `pro`'s checks too. Should such a column be refused?
12. **A remark in a part can omit it from every variant.** `10k (DNP in lite)` is checked as empty
    in `full` too, and so is `10k (do not omit)`. Even `yes` under `fitted` is overruled without a
    word. Should a mark that contradicts its part be reported?
13. **Any new name makes a variant.** With `lite,R1,DNP` and the slip `litte,R2,DNP`, `lite` checks
    R2 as present. `all,R1,DNP` changes no other variant. The only signs are an extra list and its
    line in the summary. Should variants have to be declared?
14. **Another column can be taken for x or y.** Under `X (size),Y (size),Pos X,Pos Y`, each check
    is placed at its part's size, since `Pos X` isn't a known heading. Under `PosX,PosY,X`, x comes
    from `X` and y from `PosY`. Both follow the ticket. Should the summary name the columns it used?
15. **The report's line isn't always the spreadsheet's row.** After a cell that holds a line break,
    a problem in row 3 is reported at line 4 (with exit code 1), so someone could mend the wrong
    row. Which should it give?
16. **Replacing the output folder during a run splits the results.** I renamed it and made a new one
    while three lists were being saved. The old one got the report and two lists, and the new one
    just the third list. Should that exit with 4?
