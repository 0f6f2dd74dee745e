// The command's main job, and its refusals. The tests of each other rule have a file in command/,
// and model.tests compares the whole command with a slow model.
import server/scenarios { CommandResult, read_file, run_command, write_file }
import ./command/scenes {
  Files, by_side, command, list_heading, mixed_units, one_sided, refused, report_heading,
  resistors_only, with_files,
}

test "files that agree give a list and an empty report" with scenarios {
  with_files(mixed_units, () => {
    expect run_command(command)
      == CommandResult { stdout: "base: 3 checks on 1 board\n0 disagreements\n" }
    expect read_file("out/disagreements.csv") == report_heading
    expect read_file("out/base.inspection.csv")
      == list_heading
        + "1,C1,empty,,25.4,12.7,45.5,bottom\n"
        + "1,R1,present,10k,10,5,0,top\n"
        + "1,R2,present,10k,12.7,-2.54,270,top\n"
  })
}

test "disagreements are reported, and the rest is still checked" with scenarios {
  files = Files {
    ..mixed_units,
    parts: "part,quantity,positions\n\"=10k, 1%\",3,R1 R3\nDNP,1,C1\n",
  }

  with_files(files, () => {
    expect run_command(command)
      == CommandResult { exit_code: 1, stdout: "base: 2 checks on 1 board\n3 disagreements\n" }
    expect read_file("out/disagreements.csv")
      == report_heading
        + `"","wrong_quantity","","parts","2",`
        + "\"'=10k, 1% has a quantity of 3 but 2 distinct positions\"\n"
        + `"","not_placed","R3","parts","2",`
        + "\"'=10k, 1% has no placement\"\n"
        + ",not_in_parts,R2,placements,3,no parts line names it\n"
    expect read_file("out/base.inspection.csv")
      == list_heading + "1,C1,empty,,25.4,12.7,45.5,bottom\n1,R1,present,\"=10k, 1%\",10,5,0,top\n"
  })
}

test "a repeat within a line counts once, and leading zeros make another position" with scenarios {
  files = Files {
    parts: "part,quantity,positions\n10k,3,\"r1-3, R2\"\n1u,3,C08 – C09\n",
    placements: resistors_only.placements + "R3,3,1,mm,0\nC08,4,1,mm,0\nC9,5,1,mm,0\n",
  }

  with_files(files, () => {
    expect run_command(command)
      == CommandResult { exit_code: 1, stdout: "base: 4 checks on 1 board\n3 disagreements\n" }
    expect read_file("out/disagreements.csv")
      == report_heading
        + ",wrong_quantity,,parts,3,1u has a quantity of 3 but 2 distinct positions\n"
        + ",not_placed,C09,parts,3,1u has no placement\n"
        + ",not_in_parts,C9,placements,6,no parts line names it\n"
  })
}

test "a position that's placed twice is checked only if the lines agree" with scenarios {
  files = Files {
    ..resistors_only,
    placements: "position,x,y,units,rotation\n"
      + "R1,25.4,0,mm,270\nR1,1,0,in,-90\nR2,2,1,mm,0\nR2,2,1,mm,180\n",
  }

  with_files(files, () => {
    expect run_command(command)
      == CommandResult { exit_code: 1, stdout: "base: 1 check on 1 board\n2 disagreements\n" }
    expect read_file("out/base.inspection.csv")
      == list_heading + "1,R1,present,10k,25.4,0,270,top\n"
  })
}

test "each variant gets its own list, and a conflict blocks only its own" with scenarios {
  files = Files {
    ..mixed_units,
    variants: """
      variant,positions,part
      full,,
      bad,R1-R2,1k
      bad,R2,2k
      lite,R1,DNP
      lite,C1,1uF
      """,
  }

  with_files(files, () => {
    expect run_command("{command} --variants variants.csv") == CommandResult {
      exit_code: 3,
      stdout: "full: 3 checks on 1 board\nbad: blocked\nlite: 3 checks on 1 board\n1 disagreement\n",
    }

    expect read_file("out/lite.inspection.csv")
      == list_heading
        + "1,C1,present,1uF,25.4,12.7,45.5,bottom\n"
        + "1,R1,empty,,10,5,0,top\n"
        + "1,R2,present,10k,12.7,-2.54,270,top\n"
    expect read_file("out/full.inspection.csv") is some(list) and list.contains("1,R1,present,10k")
    expect read_file("out/bad.inspection.csv") is none
    expect read_file("out/base.inspection.csv") is none
    expect read_file("out/disagreements.csv")
      == report_heading + "bad,blocked,R2,variants,4,2k here and 1k on line 3\n"
  })
}

test "a position with no parts line is checked only in a variant that names it" with scenarios {
  files = Files {
    ..resistors_only,
    parts: "part,quantity,positions\n10k,1,R1\n",
    variants: "variant,positions,part,\"why\nnot\"\nfull,,,\npro,R2-R3,22k,\n",
  }

  with_files(files, () => {
    expect run_command("{command} --variants variants.csv") == CommandResult {
      exit_code: 1,
      stdout: "full: 1 check on 1 board\npro: 2 checks on 1 board\n4 disagreements\n",
      stderr: "boardcheck: variants.csv: ignored columns: 'why not'\n",
    }

    expect read_file("out/disagreements.csv")
      == report_heading
        + ",not_in_parts,R2,placements,3,no parts line names it\n"
        + "pro,not_in_parts,R2,variants,4,no parts line names it\n"
        + "pro,not_in_parts,R3,variants,4,no parts line names it\n"
        + "pro,not_placed,R3,variants,4,22k has no placement\n"
  })
}

test "variants whose names differ only in case are refused" with scenarios {
  files = Files { ..resistors_only, variants: "variant,positions,part\nlite,R1,DNP\nLite,R2,DNP\n" }
  with_files(files, () => {
    expect run_command("{command} --variants variants.csv")
      == refused("variants.csv:3: the variants 'lite' and 'Lite' differ only in case")
  })
}

test "input that can't be read is refused, and nothing is written" with scenarios {
  with_files(mixed_units, () => {
    expect run_command("x placements.csv -o out") == refused("x: no such file or folder")
    expect run_command("placements.csv parts.csv -o out")
      == refused("placements.csv:1: there's no part column")
    write_file("parts.csv", mixed_units.parts + "22k,1,R9-R3\n")
    expect run_command(command) == refused("parts.csv:4: the range 'R9-R3' runs backward")
    expect run_command("parts.csv").exit_code == 2
    expect read_file("out/disagreements.csv") is none
  })
}

test "a refusal counts the line breaks inside cells" with scenarios {
  files = Files {
    ..resistors_only,
    parts: "part,quantity,positions,note\n10k,2,R1-R2,\"two\nlines\"\n22k,7,R9-R3,\n",
  }

  with_files(files, () => {
    expect run_command(command) == refused("parts.csv:4: the range 'R9-R3' runs backward")
  })
}

fn given_twice(option: Str) -> CommandResult { refused("{option} was given twice (see --help)") }

test "two variants files are refused" with scenarios {
  with_files(one_sided, () => {
    write_file("lite.csv", "variant,positions,part\nlite,R1,DNP\n")
    write_file("pro.csv", "variant,positions,part\npro,R1,22k\n")
    expect run_command("{command} --variants lite.csv --variants pro.csv")
      == given_twice("--variants")
    expect read_file("out/disagreements.csv") is none
  })
}

test "any option that's given twice is refused, even with the same value" with scenarios {
  (option, arguments) = each(
    ("--variants", "--variants=x --variants=x"),
    ("--panel", "--panel x --units mm --panel x"),
    ("--units", "--units mil --units=mm"),
    ("--size", "--size 9x9in --size 9x9in"),
    ("--flip", "--flip front-back{by_side}"),
    ("--out", "--out out"),
    ("--out", "-o out"),
    ("--out", "-oother"),
  )
  with_files(mixed_units, () => {
    write_file("out/base.inspection.csv", "earlier")
    expect run_command("{command} {arguments}") == given_twice(option)
    expect read_file("out/base.inspection.csv") == "earlier"
    expect read_file("other/disagreements.csv") is none
  })
}
