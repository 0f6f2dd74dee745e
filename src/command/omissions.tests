// The ways to omit a part, and what happens when another part fills its spot.
import server/scenarios { CommandResult, read_file, run_command, write_file }
import ./scenes {
  Files, command, list_heading, mixed_units, refused, report_heading, resistors_only, with_files,
}

test "a part with an omission word among its words is omitted" with scenarios {
  part = each("10k DNP", "10k (dnp)", "22k/DNF")
  files = Files { ..resistors_only, parts: "part,quantity,positions\nLM-DNI-4,1,R1\n{part},1,R2\n" }
  with_files(files, () => {
    expect run_command(command).exit_code == 0
    expect read_file("out/base.inspection.csv")
      == list_heading + "1,R1,present,LM-DNI-4,1,1,0,top\n1,R2,empty,,2,1,0,top\n"
  })
}

test "a Fitted or Populate column says which parts are omitted" with scenarios {
  files = Files {
    ..resistors_only,
    parts: "part,quantity,positions,Fitted\n10k,2,R1-R2,Fitted\n10k,1,R2,Not Fitted\n",
    variants: "variant,positions,part,Populate\nfull,,,\nlite,R2,10k,no\nlite,R2,DNP,yes\n",
  }

  with_files(files, () => {
    expect run_command("{command} --variants variants.csv") == CommandResult {
      exit_code: 3,
      stdout: "full: blocked\nlite: 2 checks on 1 board\n2 disagreements\n",
    }

    expect read_file("out/lite.inspection.csv")
      == list_heading + "1,R1,present,10k,1,1,0,top\n1,R2,empty,,2,1,0,top\n"
  })
}

test "the part NC is refused, unless its row is marked omitted" with scenarios {
  files = Files { ..resistors_only, parts: "part,quantity,positions,dnp\nNC,1,R1,yes\nnc,1,R2,\n" }
  with_files(files, () => {
    expect run_command(command) == refused(
      "parts.csv:3: 'nc' may mean not connected or normally closed, so write DNP or a fuller name"
    )
    expect read_file("out/disagreements.csv") is none
  })
}

test "a space or an invisible mark doesn't hide an omission or a side" with scenarios {
  (dnp_heading, omission, side_heading) =
    each(("dnp\u{a0}", "DNP", "side"), ("dnp", "DNP\u{200b}", "side"), ("dnp", "DNP", "\u{a0}side"))
  files = Files {
    parts: "part,quantity,positions,{dnp_heading}\n10k,1,R1,yes\n{omission},1,R2,\n1uF,1,C1,\n",
    placements: mixed_units.placements.replace("side", side_heading),
  }

  with_files(files, () => {
    expect run_command(command).exit_code == 0
    expect read_file("out/base.inspection.csv")
      == list_heading
        + "1,C1,present,1uF,25.4,12.7,45.5,bottom\n"
        + "1,R1,empty,,10,5,0,top\n"
        + "1,R2,empty,,12.7,-2.54,270,top\n"
  })
}

test "a part that the placement file omits is reported, and still checked" with scenarios {
  files = Files {
    parts: "part,quantity,positions\n10k,2,R1-R2\nDNP,2,R3-R4\n",
    placements: """
      position,x,y,units,rotation,dnp
      R1,1,1,mm,0,
      R2,2,1,mm,0,yes
      R3,3,1,mm,0,yes
      R4,4,1,mm,0,no
      """,
  }

  with_files(files, () => {
    expect run_command(command)
      == CommandResult { exit_code: 1, stdout: "base: 4 checks on 1 board\n1 disagreement\n" }
    expect read_file("out/disagreements.csv")
      == report_heading + ",omitted_in_placements,R2,placements,3,the parts list gives it a part\n"
    expect read_file("out/base.inspection.csv") is some(list) and list.contains("1,R2,present,10k")
  })
}

test "an empty check gives way to a part at the same spot" with scenarios {
  files = Files {
    parts: "part,quantity,positions\n10k (dnp),1,R1\nDNP,1,R1\nLM-DNI-4,1,U1\n22k/DNF,1,R2\n",
    placements: resistors_only.placements + "U1,2,1,mm,0\n",
  }

  with_files(files, () => {
    expect run_command(command)
      == CommandResult { exit_code: 1, stdout: "base: 2 checks on 1 board\n3 disagreements\n" }
    expect read_file("out/base.inspection.csv")
      == list_heading + "1,R1,empty,,1,1,0,top\n1,U1,present,LM-DNI-4,2,1,0,top\n"
  })
}

test "a filled spot is judged for each variant, and reported once for the panel" with scenarios {
  files = Files {
    parts: "part,quantity,positions\n10k,1,R1\nDNP,1,R2\n1u,1,C1\n",
    placements: "position,x,y,units,rotation\nR1,25.4,0,mm,0\nR2,1,0,in,90\nC1,5,5,mm,0\n",
    variants: "variant,positions,part\n"
      + "one,,\nneither,R1,DNP\nboth,R2,22k\nother,R1,DNP\nother,R2,22k\n",
    panel: "board,x,y,units,rotation\nA,0,0,mm,0\nB,100,0,mm,0\n",
  }

  with_files(files, () => {
    expect run_command("{command} --variants variants.csv --panel panel.csv") == CommandResult {
      exit_code: 1,
      stdout: "one: 4 checks on 2 boards\nneither: 6 checks on 2 boards\n"
        + "both: 6 checks on 2 boards\nother: 4 checks on 2 boards\n3 disagreements\n",
    }

    expect read_file("out/disagreements.csv")
      == report_heading
        + ",shared_spot,R2,placements,3,R1 is at the same spot on line 2\n"
        + "one,spot_filled,R2,placements,3,R1 fills the spot\n"
        + "other,spot_filled,R1,placements,2,R2 fills the spot\n"
  })
}

test "only a part that's on the list fills a spot" with scenarios {
  files = Files {
    parts: "part,quantity,positions\n10k,2,R1 R3\nDNP,1,R2\n",
    placements: resistors_only.placements + "R3,2,1,mm,0\nR3,3,1,mm,0\n",
  }

  with_files(files, () => {
    expect run_command(command).exit_code == 1
    expect read_file("out/base.inspection.csv")
      == list_heading + "1,R1,present,10k,1,1,0,top\n1,R2,empty,,2,1,0,top\n"

    write_file("parts.csv", "part,quantity,positions\n10k,2,R1 R3\nDNP,2,R1-R2\n")
    write_file("placements.csv", resistors_only.placements + "R3,2,1,mm,0\n")
    expect run_command(command).exit_code == 3
    expect read_file("out/disagreements.csv") is some(report) and not report.contains("spot_filled")
  })
}
