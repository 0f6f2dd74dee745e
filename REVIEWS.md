# Reviews

## 2027-01-07, at bc9d436

**No bug found.** I read the code, and tried the built program on:
- 3,000 generated jobs, against a model of my own. Every list, exit code and report row agreed (the
  details and the report's order weren't compared). They covered all twelve problems, exported
  headings, every unit and separator, face-down boards and both flips.
- About 90 handmade cases: odd ranges, the largest numbers, stray quotes, line endings, files given
  twice or cut short, pipes, links, and inputs inside the output folder.
- 20 kills, six runs at once, a write that fails, and an input and a lock that stall for over a
  minute. No list was left partly written.
- A million placements with a million changes, 200 variants of 20,000 positions, 2,000 variants, and
  100,000 boards. The worst took 5.2 s and 772 MB.

### For the owner to decide
Each of these follows the written rules, or isn't covered by them, but could give the line a wrong
list. The likeliest come first. All but the last exit with 0 and print `0 disagreements`.

1. **A side or omission column with an unknown heading is ignored.** `B` under `Board Side` or
   `Side (T/B)` is checked on top, and with `--flip` the bottom list is empty. A panel's `Flipped`
   column flips nothing. `DNP` under `Do not populate`, `DNP?` or `Populated` is checked as present.
   This is likelier now that exports aren't edited by hand. Should such a file be refused, or the
   ignored headings be shown?
2. **Other ways to write an omission are taken for parts.** `Do Not Populate`, `Not Fitted`, `N/C`,
   `[DNP]`, `DNP: 10k` and `10k_DNP` are all checked as present, so a good board fails. Should they
   be refused, as `NC` is?
3. **A file can name one unit and be read in another.** `--size` doesn't notice if that shrinks the
   board. Should these be refused? They belong with the open question in NOTES.md.
   - 10 under `X (in mm)` or `X (millimeters)`, with `--units mil`, becomes 0.254 mm.
   - 1000 under `X (mil)`, with `mm` in the units column, becomes 1000 mm.
   - 1000 with `mil` in a `UOM` column, and `--units mm`, becomes 1000 mm.
4. **If an option is given twice, the first is dropped.** `--variants lite.csv --variants pro.csv`
   writes only the second file's lists. Should that be refused?
5. **Two ditto marks swallow a row.** Under `variant,positions,part,note`, the lines `lite,R1,DNP,"`
   and `lite,R2,DNP,"` are one valid CSV row with a two-line note, so R2 is checked as present. In
   the panel file, the same loses a whole board. Should a cell that holds a whole row be reported?
6. **A file that's cut short can be read as whole.** A last rotation of `270` that's cut to `27` is
   checked at 27 degrees, and a variant's `DNP` that's cut to `DN` becomes a part. Should a last line
   with no line ending get a warning? That wouldn't catch a variants file that's cut between lines.
7. **Spots are shared only if they match to the nanometer.** With R1 fitted at x = 10.0076 mm and R2
   omitted at 10.008 mm, the list has both checks, and no board can pass. Should there be a
   tolerance? Overlapping boards can do the same, which you've chosen to leave unreported.
8. **A placement marked as fitted isn't compared with the parts list.** If the parts list says `DNP`,
   the spot is checked as empty. The opposite case is reported. Should this one be?
9. **An empty check can stay under a fitted part.** If R1 has two placements that differ only in
   rotation, and R2 is omitted at that spot, the list has just R2's empty check, which a good board
   fails. The run exits with 1, and reports `conflicting_placements` and `shared_spot`. Should the
   empty check give way?
