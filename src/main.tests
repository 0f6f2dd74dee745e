// These tests run the real main on a simulated machine.
import server/scenarios { CommandResult, read_file, run_command, write_file }
import ./command/scenes {
  Files, by_side, command, list_heading, mixed_units, one_sided, refused, report_heading,
  resistors_only, with_files, with_no_files,
}

test "files that agree give a list and an empty report" with scenarios {
  with_files(mixed_units, () => {
    expect run_command(command)
      == CommandResult { stdout: "base: 3 checks on 1 board\n0 disagreements\n" }
    expect read_file("out/disagreements.csv") == report_heading
    expect read_file("out/base.inspection.csv")
      == list_heading
        + "1,C1,empty,,25.4,12.7,45.5,bottom\n"
        + "1,R1,present,10k,10,5,0,top\n"
        + "1,R2,present,10k,12.7,-2.54,270,top\n"
  })
}

test "disagreements are reported, and the rest is still checked" with scenarios {
  files = Files {
    ..mixed_units,
    parts: "part,quantity,positions\n\"=10k, 1%\",3,R1 R3\nDNP,1,C1\n",
  }

  with_files(files, () => {
    expect run_command(command)
      == CommandResult { exit_code: 1, stdout: "base: 2 checks on 1 board\n3 disagreements\n" }
    expect read_file("out/disagreements.csv")
      == report_heading
        + `"","wrong_quantity","","parts","2",`
        + "\"'=10k, 1% has a quantity of 3 but 2 distinct positions\"\n"
        + `"","not_placed","R3","parts","2",`
        + "\"'=10k, 1% has no placement\"\n"
        + ",not_in_parts,R2,placements,3,no parts line names it\n"
    expect read_file("out/base.inspection.csv")
      == list_heading + "1,C1,empty,,25.4,12.7,45.5,bottom\n1,R1,present,\"=10k, 1%\",10,5,0,top\n"
  })
}

test "each variant gets its own list, and a conflict blocks only its own" with scenarios {
  files = Files {
    ..mixed_units,
    variants: """
      variant,positions,part
      full,,
      bad,R1-R2,1k
      bad,R2,2k
      lite,R1,DNP
      lite,C1,1uF
      """,
  }

  with_files(files, () => {
    expect run_command("{command} --variants variants.csv") == CommandResult {
      exit_code: 3,
      stdout: "full: 3 checks on 1 board\nbad: blocked\nlite: 3 checks on 1 board\n1 disagreement\n",
    }

    expect read_file("out/lite.inspection.csv")
      == list_heading
        + "1,C1,present,1uF,25.4,12.7,45.5,bottom\n"
        + "1,R1,empty,,10,5,0,top\n"
        + "1,R2,present,10k,12.7,-2.54,270,top\n"
    expect read_file("out/full.inspection.csv") is some(list) and list.contains("1,R1,present,10k")
    expect read_file("out/bad.inspection.csv") is none
    expect read_file("out/base.inspection.csv") is none
    expect read_file("out/disagreements.csv")
      == report_heading + "bad,blocked,R2,variants,4,2k here and 1k on line 3\n"
  })
}

test "input that can't be read is refused, and nothing is written" with scenarios {
  with_files(mixed_units, () => {
    expect run_command("x placements.csv -o out") == refused("x: no such file or folder")
    expect run_command("placements.csv parts.csv -o out")
      == refused("placements.csv:1: there's no part column")
    write_file("parts.csv", mixed_units.parts + "22k,1,R9-R3\n")
    expect run_command(command) == refused("parts.csv:4: the range 'R9-R3' runs backward")
    expect run_command("parts.csv").exit_code == 2
    expect read_file("out/disagreements.csv") is none
  })
}

test "a space or an invisible mark doesn't hide an omission or a side" with scenarios {
  (dnp_heading, omission, side_heading) =
    each(("dnp\u{a0}", "DNP", "side"), ("dnp", "DNP\u{200b}", "side"), ("dnp", "DNP", "\u{a0}side"))
  files = Files {
    parts: "part,quantity,positions,{dnp_heading}\n10k,1,R1,yes\n{omission},1,R2,\n1uF,1,C1,\n",
    placements: mixed_units.placements.replace("side", side_heading),
  }

  with_files(files, () => {
    expect run_command(command).exit_code == 0
    expect read_file("out/base.inspection.csv")
      == list_heading
        + "1,C1,present,1uF,25.4,12.7,45.5,bottom\n"
        + "1,R1,empty,,10,5,0,top\n"
        + "1,R2,empty,,12.7,-2.54,270,top\n"
  })
}

const example = embed "../example/"
const example_notice = "boardcheck: parts.csv: ignored columns: 'description'\n"

// This has all four formats, so a thorough run also damages each of them.
test "the example does what README.md says" with scenarios {
  with_no_files(() => {
    for (name, contents) in example { write_file(name, contents) }
    expect run_command("{command} --variants variants.csv --panel panel.csv") == CommandResult {
      exit_code: 1,
      stdout: "full: 16 checks on 2 boards\nlite: 16 checks on 2 boards\n2 disagreements\n",
      stderr: example_notice,
    }

    expect read_file("out/lite.inspection.csv") is some(list)
      and list.contains("\nA,R4,present,RC0603-22K,21,10,0,top\nA,U1,empty,,30.4,24.05,45,top\n")
    expect read_file("out/disagreements.csv")
      == report_heading
        + ",wrong_quantity,,parts,3,GRM188-100N has a quantity of 3 but 2 distinct positions\n"
        + ",not_in_parts,C3,placements,8,no parts line names it\n"
  })
}

test "the exported example does what README.md says" with scenarios {
  with_no_files(() => {
    for (name, contents) in example { write_file(name, contents) }
    expect run_command("parts.csv exported.csv --units mm --out out") == CommandResult {
      exit_code: 1,
      stdout: "base: 8 checks on 1 board\n2 disagreements\n",
      stderr: example_notice + "boardcheck: exported.csv: ignored columns: 'Val', 'Package'\n",
    }

    // It's the same board as in placements.csv.
    list = read_file("out/base.inspection.csv")
    expect run_command(command).exit_code == 1
    expect read_file("out/base.inspection.csv") == list
  })
}

test "the two-sided example does what README.md says" with scenarios {
  with_no_files(() => {
    for (name, contents) in example { write_file(name, contents) }
    options = "--panel two-sided.csv --size 95x40mm --flip left-right"
    expect run_command("{command} {options}") == CommandResult {
      exit_code: 1,
      stdout: "base top: 8 checks on 2 boards\n"
        + "base bottom: 8 checks on 2 boards\n2 disagreements\n",
      stderr: example_notice,
    }

    expect read_file("out/base.top.inspection.csv") is some(top)
      and top.contains("\nA,R1,present,RC0603-10K,15,10,0,top\n")
    expect read_file("out/base.bottom.inspection.csv") is some(bottom)
      and bottom.contains("\nB,R1,present,RC0603-10K,15,10,0,bottom\n")
  })
}

test "a Fitted or Populate column says which parts are omitted" with scenarios {
  files = Files {
    ..resistors_only,
    parts: "part,quantity,positions,Fitted\n10k,2,R1-R2,Fitted\n10k,1,R2,Not Fitted\n",
    variants: "variant,positions,part,Populate\nfull,,,\nlite,R2,10k,no\nlite,R2,DNP,yes\n",
  }

  with_files(files, () => {
    expect run_command("{command} --variants variants.csv") == CommandResult {
      exit_code: 3,
      stdout: "full: blocked\nlite: 2 checks on 1 board\n2 disagreements\n",
    }

    expect read_file("out/lite.inspection.csv")
      == list_heading + "1,R1,present,10k,1,1,0,top\n1,R2,empty,,2,1,0,top\n"
  })
}

test "a part with an omission word among its words is omitted" with scenarios {
  part = each("10k DNP", "10k (dnp)", "22k/DNF")
  files = Files { ..resistors_only, parts: "part,quantity,positions\nLM-DNI-4,1,R1\n{part},1,R2\n" }
  with_files(files, () => {
    expect run_command(command).exit_code == 0
    expect read_file("out/base.inspection.csv")
      == list_heading + "1,R1,present,LM-DNI-4,1,1,0,top\n1,R2,empty,,2,1,0,top\n"
  })
}

test "the part NC is refused, unless its row is marked omitted" with scenarios {
  files = Files { ..resistors_only, parts: "part,quantity,positions,dnp\nNC,1,R1,yes\nnc,1,R2,\n" }
  with_files(files, () => {
    expect run_command(command) == refused(
      "parts.csv:3: 'nc' may mean not connected or normally closed, so write DNP or a fuller name"
    )
    expect read_file("out/disagreements.csv") is none
  })
}

test "a part that the placement file omits is reported, and still checked" with scenarios {
  files = Files {
    parts: "part,quantity,positions\n10k,2,R1-R2\nDNP,2,R3-R4\n",
    placements: """
      position,x,y,units,rotation,dnp
      R1,1,1,mm,0,
      R2,2,1,mm,0,yes
      R3,3,1,mm,0,yes
      R4,4,1,mm,0,no
      """,
  }

  with_files(files, () => {
    expect run_command(command)
      == CommandResult { exit_code: 1, stdout: "base: 4 checks on 1 board\n1 disagreement\n" }
    expect read_file("out/disagreements.csv")
      == report_heading + ",omitted_in_placements,R2,placements,3,the parts list gives it a part\n"
    expect read_file("out/base.inspection.csv") is some(list) and list.contains("1,R2,present,10k")
  })
}

test "an empty check gives way to a part at the same spot" with scenarios {
  files = Files {
    parts: "part,quantity,positions\n10k (dnp),1,R1\nDNP,1,R1\nLM-DNI-4,1,U1\n22k/DNF,1,R2\n",
    placements: resistors_only.placements + "U1,2,1,mm,0\n",
  }

  with_files(files, () => {
    expect run_command(command)
      == CommandResult { exit_code: 1, stdout: "base: 2 checks on 1 board\n3 disagreements\n" }
    expect read_file("out/base.inspection.csv")
      == list_heading + "1,R1,empty,,1,1,0,top\n1,U1,present,LM-DNI-4,2,1,0,top\n"
  })
}

test "a filled spot is judged for each variant, and reported once for the panel" with scenarios {
  files = Files {
    parts: "part,quantity,positions\n10k,1,R1\nDNP,1,R2\n1u,1,C1\n",
    placements: "position,x,y,units,rotation\nR1,25.4,0,mm,0\nR2,1,0,in,90\nC1,5,5,mm,0\n",
    variants: "variant,positions,part\n"
      + "one,,\nneither,R1,DNP\nboth,R2,22k\nother,R1,DNP\nother,R2,22k\n",
    panel: "board,x,y,units,rotation\nA,0,0,mm,0\nB,100,0,mm,0\n",
  }

  with_files(files, () => {
    expect run_command("{command} --variants variants.csv --panel panel.csv") == CommandResult {
      exit_code: 1,
      stdout: "one: 4 checks on 2 boards\nneither: 6 checks on 2 boards\n"
        + "both: 6 checks on 2 boards\nother: 4 checks on 2 boards\n3 disagreements\n",
    }

    expect read_file("out/disagreements.csv")
      == report_heading
        + ",shared_spot,R2,placements,3,R1 is at the same spot on line 2\n"
        + "one,spot_filled,R2,placements,3,R1 fills the spot\n"
        + "other,spot_filled,R1,placements,2,R2 fills the spot\n"
  })
}

test "only a part that's on the list fills a spot" with scenarios {
  files = Files {
    parts: "part,quantity,positions\n10k,2,R1 R3\nDNP,1,R2\n",
    placements: resistors_only.placements + "R3,2,1,mm,0\nR3,3,1,mm,0\n",
  }

  with_files(files, () => {
    expect run_command(command).exit_code == 1
    expect read_file("out/base.inspection.csv")
      == list_heading + "1,R1,present,10k,1,1,0,top\n1,R2,empty,,2,1,0,top\n"

    write_file("parts.csv", "part,quantity,positions\n10k,2,R1 R3\nDNP,2,R1-R2\n")
    write_file("placements.csv", resistors_only.placements + "R3,2,1,mm,0\n")
    expect run_command(command).exit_code == 3
    expect read_file("out/disagreements.csv") is some(report) and not report.contains("spot_filled")
  })
}

fn given_twice(option: Str) -> CommandResult { refused("{option} was given twice (see --help)") }

test "two variants files are refused" with scenarios {
  with_files(one_sided, () => {
    write_file("lite.csv", "variant,positions,part\nlite,R1,DNP\n")
    write_file("pro.csv", "variant,positions,part\npro,R1,22k\n")
    expect run_command("{command} --variants lite.csv --variants pro.csv")
      == given_twice("--variants")
    expect read_file("out/disagreements.csv") is none
  })
}

test "any option that's given twice is refused, even with the same value" with scenarios {
  (option, arguments) = each(
    ("--variants", "--variants=x --variants=x"),
    ("--panel", "--panel x --units mm --panel x"),
    ("--units", "--units mil --units=mm"),
    ("--size", "--size 9x9in --size 9x9in"),
    ("--flip", "--flip front-back{by_side}"),
    ("--out", "--out out"),
    ("--out", "-o out"),
    ("--out", "-oother"),
  )
  with_files(mixed_units, () => {
    write_file("out/base.inspection.csv", "earlier")
    expect run_command("{command} {arguments}") == given_twice(option)
    expect read_file("out/base.inspection.csv") == "earlier"
    expect read_file("other/disagreements.csv") is none
  })
}
