// The examples in README.md do what it says.
import server/scenarios { CommandResult, read_file, run_command, write_file }
import ./scenes { list_heading, report_heading, with_no_files }

const example = embed "../../example/"
const command = "example/parts.csv example/placements.csv --out tmp/results"
const example_notice = "boardcheck: example/parts.csv: ignored columns: 'description'\n"

fn with_example(scene: fn()) {
  with_no_files(() => {
    for (name, contents) in example { write_file("example/{name}", contents) }
    scene()
  })
}

// This has all four formats, so a thorough run also damages each of them.
test "the example does what README.md says" with scenarios {
  with_example(() => {
    options = "--variants example/variants.csv --panel example/panel.csv"
    expect run_command("{command} {options}") == CommandResult {
      exit_code: 1,
      stdout: "full: 16 checks on 2 boards\nlite: 16 checks on 2 boards\n2 disagreements\n",
      stderr: example_notice,
    }

    expect read_file("tmp/results/lite.inspection.csv") is some(list)
      and list.starts_with(list_heading)
      and list.contains(
        "\nA,R2,present,RC0603-10K,17,10,0,top\nA,R3,present,RC0603-22K,19,10,0,top\n"
      )
      and list.contains("\nA,R4,present,RC0603-22K,21,10,0,top\nA,U1,empty,,30.4,24.05,45,top\n")
    expect read_file("tmp/results/disagreements.csv")
      == report_heading
        + ",wrong_quantity,,parts,3,GRM188-100N has a quantity of 3 but 2 distinct positions\n"
        + ",not_in_parts,C3,placements,8,no parts line names it\n"
  })
}

test "the exported example does what README.md says" with scenarios {
  with_example(() => {
    expect run_command("example/parts.csv example/exported.csv --units mm --out tmp/results")
      == CommandResult {
        exit_code: 1,
        stdout: "base: 8 checks on 1 board\n2 disagreements\n",
        stderr: example_notice
          + "boardcheck: example/exported.csv: ignored columns: 'Val', 'Package'\n",
      }

    // It's the same board as in placements.csv.
    list = read_file("tmp/results/base.inspection.csv")
    expect run_command(command).exit_code == 1
    expect read_file("tmp/results/base.inspection.csv") == list
  })
}

test "the two-sided example does what README.md says" with scenarios {
  with_example(() => {
    options = "--panel example/two-sided.csv --size 95x40mm --flip left-right"
    expect run_command("{command} {options}") == CommandResult {
      exit_code: 1,
      stdout: "base top: 8 checks on 2 boards\n"
        + "base bottom: 8 checks on 2 boards\n2 disagreements\n",
      stderr: example_notice,
    }

    expect read_file("tmp/results/base.top.inspection.csv") is some(top)
      and top.contains("\nA,R1,present,RC0603-10K,15,10,0,top\n")
    expect read_file("tmp/results/base.bottom.inspection.csv") is some(bottom)
      and bottom.contains("\nB,R1,present,RC0603-10K,15,10,0,bottom\n")
  })
}
