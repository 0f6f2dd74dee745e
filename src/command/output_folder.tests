// The output folder holds the results of just one run, and no input is ever lost to it.
import server/scenarios {
  CommandResult, check_concurrent, power_loss, read_file, run_command, write_file,
}
import ./scenes {
  Files, by_side, command, mixed_units, one_sided, refused, report_heading, resistors_only,
  with_files,
}

fn lists_of(variant: Str) -> List<Text?> {
  ["", ".top", ".bottom"].map(side => read_file("out/{variant}{side}.inspection.csv"))
}

test "a blocked variant loses the list from an earlier run" with scenarios {
  with_files(mixed_units, () => {
    expect run_command(command).exit_code == 0
    write_file("parts.csv", mixed_units.parts + "22k,1,R2\n")
    expect run_command(command)
      == CommandResult { exit_code: 3, stdout: "base: blocked\n2 disagreements\n" }
    expect read_file("out/base.inspection.csv") is none
    expect read_file("out/disagreements.csv")
      == report_heading
        + ",conflicting_parts,R2,parts,4,22k here and 10k on line 2\n"
        + "base,blocked,R2,parts,4,22k here and 10k on line 2\n"
  })
}

test "the list of a variant that's gone is removed, and other files are left" with scenarios {
  files = Files { ..mixed_units, variants: "variant,positions,part\nold,," }
  with_files(files, () => {
    expect run_command("{command} --variants variants.csv").exit_code == 0
    write_file("out/notes.csv", "mine")
    write_file("out/old.inspection.csv.bak", "kept")
    expect run_command(command).exit_code == 0
    expect read_file("out/old.inspection.csv") is none
    expect read_file("out/notes.csv") == "mine"
    expect read_file("out/old.inspection.csv.bak") == "kept"
  })
}

test "no earlier run's list survives, whether single or for a side" with scenarios {
  with_files(mixed_units, () => {
    expect run_command(command).exit_code == 0
    expect run_command(command + by_side).exit_code == 1
    expect lists_of("base") is [none, some(_), some(_)]
    expect run_command(command).exit_code == 0
    expect lists_of("base") is [some(_), none, none]
  })
}

test "an input is never replaced or removed" with scenarios {
  name = each(
    "disagreements.csv",
    "base.inspection.csv",
    "base.top.inspection.csv",
    "other.inspection.csv",
  )
  (arguments, contents) = each(
    ("{name} placements.csv", mixed_units.parts),
    ("parts.csv {name}", mixed_units.placements),
    ("parts.csv {name}{by_side}", mixed_units.placements),
    ("parts.csv placements.csv --variants {name}", "variant,positions,part\na,,"),
    ("parts.csv placements.csv --panel {name}", "board,x,y,units,rotation\na,0,0,mm,0"),
  )
  with_files(mixed_units, () => {
    write_file(name, contents)
    expect run_command("{arguments} --out .")
      == refused("the results would replace the input {name}")
    expect read_file(name) == contents
  })
}

test "an output folder may end in /." with scenarios {
  with_files(one_sided, () => {
    expect run_command("parts.csv placements.csv --out results/.")
      == CommandResult { stdout: "base: 2 checks on 1 board\n0 disagreements\n" }
    expect read_file("results/disagreements.csv") == report_heading
  })
}

test "an input isn't lost to an output folder that ends in /." with scenarios {
  with_files(resistors_only, () => {
    write_file("out/old.inspection.csv", resistors_only.parts)
    expect run_command("out/old.inspection.csv placements.csv --out out/.")
      == refused("the results would replace the input old.inspection.csv")
    expect read_file("out/old.inspection.csv") == resistors_only.parts
  })
}

// Neither of these changes which folder a path names.
table Filler | text: Str {
  slash      | "/"
  dot        | "/."
}

type Fillers = List<Filler> where it.size <= 3

fn respelled(folder: Str, before: Fillers?, after: Fillers) -> Text {
  start: Text = if before is some(fillers) { ".{fillers.map(it => it.text).join("")}/" } else { "" }
  start + folder + after.map(it => it.text).join("")
}

test "however the output folder is written, it's made, loses its old lists and keeps its inputs" (
  before: Fillers?,
  after: Fillers,
) with scenarios {
  folder = each("out", "jobs/out", ".")
  out = "--out {respelled(folder, before, after)}"
  saved = CommandResult { stdout: "base: 3 checks on 1 board\n0 disagreements\n" }
  with_files(mixed_units, () => {
    expect run_command("parts.csv placements.csv {out}") == saved
    expect read_file("{folder}/disagreements.csv") == report_heading
    list = read_file("{folder}/base.inspection.csv")
    expect list is not none

    earlier = "{folder}/old.inspection.csv"
    write_file(earlier, mixed_units.parts)
    expect run_command("{earlier} placements.csv {out}")
      == refused("the results would replace the input old.inspection.csv")
    expect read_file(earlier) == mixed_units.parts

    expect run_command("parts.csv placements.csv {out}") == saved
    expect read_file(earlier) is none
    expect read_file("{folder}/base.inspection.csv") == list
  })
}

test "results that can't be saved have their own exit code" with scenarios {
  with_files(mixed_units, () => {
    write_file("out", "a file")
    result = run_command(command)
    expect result.exit_code == 4 and result.stdout == ""
    expect result.stderr.starts_with("boardcheck: the results are incomplete: out")
  })
}

// Two sets of variants for one folder. The second changes a, blocks b and drops c.
const first_run = "{command} --variants first.csv"
const second_run = "{command} --variants second.csv"

fn write_two_sets_of_variants() {
  write_file("first.csv", "variant,positions,part\na,,\nb,,\nc,,")
  write_file("second.csv", "variant,positions,part\na,R1,1k\nb,R1,1k\nb,R1,2k")
}

test "two runs at once act as if one ran after the other" with scenarios {
  (one, other) = each((first_run, second_run), (second_run, first_run))
  options = each("", by_side)
  with_files(mixed_units, () => {
    write_two_sets_of_variants()
    check_concurrent(one, other + options)
  })
}

fn saved_lists() -> List<Text?> { ["a", "b", "c"].flat_map(lists_of) }

test "whatever fails, each list is whole and belongs to the report beside it" with scenarios {
  later_run = second_run + each("", by_side)
  with_files(mixed_units, () => {
    write_two_sets_of_variants()
    expect run_command(later_run).exit_code == 3
    (new_report, new_lists) = (read_file("out/disagreements.csv"), saved_lists())
    expect run_command(first_run).exit_code == 0
    (old_report, old_lists) = (read_file("out/disagreements.csv"), saved_lists())

    var finished = false
    simulate(() => { finished = run_command(later_run).exit_code == 3 })
    power_loss()

    report = read_file("out/disagreements.csv")
    expect report == new_report or report == old_report
    expected = if report == new_report { new_lists } else { old_lists }
    for at, list in saved_lists() { expect list is none or list == expected[at] }
    if finished { expect report == new_report and saved_lists() == new_lists }
  })
}
