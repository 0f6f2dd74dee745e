// Each column that isn't read is named on standard error, unless the run is refused.
import server/scenarios { CommandResult, read_file, run_command, write_file }
import ./scenes { Files, command, mixed_units, one_sided, refused, with_files, with_no_files }

test "a side column with an unknown heading is named as ignored" with scenarios {
  files = Files {
    ..one_sided,
    placements: "Ref,Val,PosX,PosY,Rot,Board Side\nR1,10k,10,5,0,T\nC1,1u,20,5,0,B\n",
  }

  with_files(files, () => {
    expect run_command("{command} --units mm --size 30x30mm --flip left-right") == CommandResult {
      stdout: "base top: 2 checks on 1 board\nbase bottom: 0 checks on 1 board\n0 disagreements\n",
      stderr: "boardcheck: placements.csv: ignored columns: 'Val', 'Board Side'\n",
    }
  })
}

test "each file with ignored columns gets a line" with scenarios {
  files = Files {
    ..one_sided,
    parts: "part, Do not populate ,quantity,positions,variant\n10k,,1,R1,\n1u,DNP,1,C1,pro\n",
    panel: "board,x,y,units,rotation,Flipped\nA,0,0,mm,0,no\nB,100,0,mm,0,yes\n",
  }

  with_files(files, () => {
    expect run_command("{command} --panel panel.csv") == CommandResult {
      stdout: "base: 4 checks on 2 boards\n0 disagreements\n",
      stderr: "boardcheck: parts.csv: ignored columns: 'Do not populate', 'variant'\n"
        + "boardcheck: panel.csv: ignored columns: 'Flipped'\n",
    }
  })
}

fn parts_with_column(heading: Str) -> Text {
  "part,quantity,positions,{heading}\n10k,3,R1-R2 C1,\n"
}

test "a refused run doesn't name ignored columns" with scenarios {
  files = Files { ..mixed_units, parts: parts_with_column("note") }
  with_files(files, () => {
    expect run_command("{command} --panel x") == refused("x: no such file or folder")
    write_file("out/disagreements.csv", mixed_units.placements)
    expect run_command("parts.csv out/disagreements.csv --out out")
      == refused("the results would replace the input disagreements.csv")
  })
}

test "a run that can't save its results still names ignored columns" with scenarios {
  with_files(mixed_units, () => {
    write_file("out", "a file")
    failure = run_command(command).stderr
    expect failure.starts_with("boardcheck: the results are incomplete")
    write_file("parts.csv", parts_with_column("note"))
    expect run_command(command) == CommandResult {
      exit_code: 4,
      stderr: "boardcheck: parts.csv: ignored columns: 'note'\n{failure}",
    }
  })
}

test "an ignored heading is shown whole, and can't control the terminal" with scenarios {
  long = "µ".repeat(1000)
  files = Files { ..mixed_units, parts: parts_with_column("{long}\u{1b}[8m") }
  with_files(files, () => {
    expect run_command(command).stderr
      == "boardcheck: parts.csv: ignored columns: '{long}\\x1b[8m'\n"
  })
}

// A file of one row. `optional` has the other headings that README.md gives for its kind.
table Input  | headings: Str             | row: Str      | optional: Str {
  parts      | "part,quantity,positions" | "10k,1,R1"    | "Populate"
  placements | "ref,x,y,units,rot"       | "R1,1,2,mm,0" | "Populate TB"
  variants   | "variant,positions,part"  | "lite,R2,1k"  | "Populate"
  panel      | "board,x,y,units,rot"     | "A,5,5,mm,0"  | "TB"
}

// A column that's added to a file. It's only read in a kind of file that has it as optional.
table Extra | heading: Str            | shown: Str         | cell: Str {
  mark      | " Populate"             | "Populate"         | "yes"
  side      | "TB\u{a0}"              | "TB"               | "T"
  blank     | ""                      | ""                 | "1"
  unseen    | " \u{200b}"             | ""                 | "1"
  unknown   | " Board Side\n"         | "Board Side"       | "B"
  lost      | "PosX"                  | "PosX"             | "7"
  lost_feet | "Y (ft)"                | "Y (ft)"           | "7"
  quoted    | "it's 1\"\", or; so"    | "it's 1\", or; so" | ""
  broken    | "a\nb\r\nc\rd\u{2028}e" | "a b c d e"        | ""
  gap       | "a \n\nb"               | "a   b"            | ""
}

// `at` is the column that it goes before.
data Added { input: Input, extra: Extra, at: u8 }
type Additions = List<Added> where it.size <= 8

data Written { heading: Text, shown: Text, cell: Text, is_read: Bool }

fn Input.columns(self, additions: [Added]) -> List<Written> {
  var columns = List<Written>()
  for at, heading in @headings.split(',').list() {
    columns.push(Written {
      heading,
      shown: heading,
      cell: @row.split(',').list()[at],
      is_read: true,
    })
  }

  for Added { input, extra, at } in additions {
    is_read = @optional.words().has(extra.shown)
    column = Written { heading: extra.heading, shown: extra.shown, cell: extra.cell, is_read }

    // Two headings for one column would be refused.
    if input == self and not (is_read and columns.has(column)) {
      columns.insert(Int(at) % (columns.size + 1), column)
    }
  }

  columns
}

fn Input.write(self, columns: [Written]) {
  headings = columns.map(it => "\"{it.heading}\"").join(",")
  write_file(@name, "{headings}\n{columns.map(it => it.cell).join(",")}\n")
}

const four_files = "--panel ./panel --variants ./variants ./parts ./placements --out out"

test "just the columns that aren't read are named, in order" (additions: Additions) with scenarios {
  with_no_files(() => {
    var stderr = ""
    for input in Input.all {
      columns = input.columns(additions)
      input.write(columns)
      named = columns.filter(it => not it.is_read).map(it => "'{it.shown}'").join(", ")
      if named != "" {
        stderr.add("boardcheck: ./{input.name}: ignored columns: {named}\n")
      }
    }

    expect run_command(four_files) == CommandResult {
      exit_code: 1,
      stdout: "lite: 1 check on 1 board\n2 disagreements\n",
      stderr,
    }
  })
}

fn saved_results() -> (Text?, Text?) {
  (read_file("out/lite.inspection.csv"), read_file("out/disagreements.csv"))
}

// This goes by what a column does, and not by which headings are meant to be known.
test "a column is named exactly when spoiling its cell changes nothing" with scenarios {
  input = each(Input.all)
  columns = input.columns(Extra.all.map(extra => Added { input, extra, at: 1 }))
  with_no_files(() => {
    for other in Input.all { other.write(other.columns([])) }
    input.write(columns)
    before = (run_command(four_files), saved_results())
    expect before.0.exit_code == 1
    for at, column in columns {
      var spoiled = copy columns
      spoiled[at].cell = "?"
      input.write(spoiled)
      is_ignored = (run_command(four_files), saved_results()) == before
      expect before.0.stderr.contains("'{column.shown}'") == is_ignored
    }
  })
}
