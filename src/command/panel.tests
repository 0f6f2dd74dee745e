// Panels, their size, and the lists for each side.
import server/scenarios { CommandResult, read_file, run_command, write_file }
import ./scenes {
  Files, command, list_heading, mixed_units, panel_heading, placements_heading, refused,
  report_heading, resistors_only, two_sided, with_files,
}

test "the checks are repeated on each board of the panel" with scenarios {
  files = Files {
    ..mixed_units,
    panel: "board,x,y,units,rotation\nleft,5,5,mm,0\nright,4,2,in,180\n",
  }

  with_files(files, () => {
    expect run_command("{command} --panel panel.csv")
      == CommandResult { stdout: "base: 6 checks on 2 boards\n0 disagreements\n" }
    expect read_file("out/base.inspection.csv")
      == list_heading
        + "left,C1,empty,,30.4,17.7,45.5,bottom\n"
        + "left,R1,present,10k,15,10,0,top\n"
        + "left,R2,present,10k,17.7,2.46,270,top\n"
        + "right,C1,empty,,76.2,38.1,225.5,bottom\n"
        + "right,R1,present,10k,91.6,45.8,180,top\n"
        + "right,R2,present,10k,88.9,53.34,90,top\n"
  })
}

test "a TB column gives the side" with scenarios {
  files = Files {
    parts: "part,quantity,positions\n10k,1,R1\nDNP,1,R2\n",
    placements: "position,x,y,units,rotation,TB\nR1,1,1,mm,0,T\nR2,1,1,mm,0,B\n",
    panel: "board,x,y,units,rotation,side\nA,0,0,mm,0,top\nB,100,0,mm,0,Top\n",
  }

  with_files(files, () => {
    expect run_command("{command} --panel panel.csv")
      == CommandResult { stdout: "base: 4 checks on 2 boards\n0 disagreements\n" }
    expect read_file("out/base.inspection.csv") is some(list)
      and list.ends_with("B,R1,present,10k,101,1,0,top\nB,R2,empty,,101,1,0,bottom\n")
  })
}

test "a flipped board's checks are mirrored, and on the panel's other side" with scenarios {
  files = Files {
    ..resistors_only,
    panel: "board,x,y,units,rotation,side\nA,0,0,mm,0,top\nB,100,0,mm,0,bottom\n",
  }

  with_files(files, () => {
    expect run_command("{command} --panel panel.csv")
      == CommandResult { stdout: "base: 4 checks on 2 boards\n0 disagreements\n" }
    expect read_file("out/base.inspection.csv")
      == list_heading
        + "A,R1,present,10k,1,1,0,top\n"
        + "A,R2,present,10k,2,1,0,top\n"
        + "B,R1,present,10k,99,1,180,bottom\n"
        + "B,R2,present,10k,98,1,180,bottom\n"
  })
}

test "boards with the same origin and rotation are refused only if their sides match"
    with scenarios {
  files = Files {
    ..two_sided,
    panel: panel_heading + "A,25.4,0,mm,0,top\nB,25.4,0,mm,0,bottom\nC,1,0,in,360,B\n",
  }

  with_files(files, () => {
    expect run_command("{command} --panel panel.csv")
      == refused("panel.csv:4: board 'C' lies exactly on an earlier board")
    expect read_file("out/disagreements.csv") is none
  })
}

test "each placement line that lands off the panel is reported, and changes no list"
    with scenarios {
  files = Files {
    parts: "part,quantity,positions\n10k,4,R1-R4\n",
    placements: """
      position,x,y,units,rotation,side
      R1,0,0,mm,0,top
      R2,1000,1000,mil,0,top
      R3,25.400001,5,mm,0,top
      R4,5,-1,mm,0,bottom
      FID1,5,30,mm,0,top
      """,
    panel: panel_heading + "A,0,0,mm,0,top\nB,1,0,in,0,top\n",
  }

  with_files(files, () => {
    expect run_command("{command} --panel panel.csv")
      == CommandResult { exit_code: 1, stdout: "base: 8 checks on 2 boards\n1 disagreement\n" }
    list = read_file("out/base.inspection.csv")

    expect run_command("{command} --panel panel.csv --size 50.8x25.4mm")
      == CommandResult { exit_code: 1, stdout: "base: 8 checks on 2 boards\n4 disagreements\n" }
    expect read_file("out/base.inspection.csv") == list
    expect read_file("out/disagreements.csv")
      == report_heading
        + ",off_panel,R3,placements,4,it lands outside the panel on board B\n"
        + ",off_panel,R4,placements,5,it lands outside the panel on board A\n"
        + ",not_in_parts,FID1,placements,6,no parts line names it\n"
        + ",off_panel,FID1,placements,6,it lands outside the panel on board A\n"
  })
}

test "a bad size is refused, and changes no file" with scenarios {
  (size, reason) = each(
    ("160x0.0000004mm", "'0.0000004' isn't above zero, to the nearest nanometer"),
    ("-160x100mm", "'-160' isn't above zero, to the nearest nanometer"),
    ("160x100", "'160x100' isn't a width, a height and a unit, such as 160x100mm"),
    ("160x100px", "'px' isn't one of the units mm, cm, um, mil and in"),
  )
  with_files(two_sided, () => {
    write_file("out/base.inspection.csv", "earlier")
    expect run_command("{command} --size {size}") == refused("--size: {reason}")
    expect read_file("out/base.inspection.csv") == "earlier"
    expect read_file("out/disagreements.csv") is none
  })
}

test "a left-right flip gives a list for each side" with scenarios {
  files = Files { ..two_sided, panel: panel_heading + "A,0,0,mm,0,top\nB,160,0,mm,0,bottom\n" }
  with_files(files, () => {
    expect run_command("{command} --panel panel.csv --size 160x100mm --flip left-right")
      == CommandResult {
        stdout: "base top: 2 checks on 2 boards\n"
          + "base bottom: 2 checks on 2 boards\n0 disagreements\n",
      }

    expect read_file("out/base.top.inspection.csv")
      == list_heading + "A,R1,present,10k,10,5,0,top\nB,C1,present,1u,140,8,150,top\n"
    expect read_file("out/base.bottom.inspection.csv")
      == list_heading + "A,C1,present,1u,140,8,150,bottom\nB,R1,present,10k,10,5,0,bottom\n"
  })
}

test "a front-back flip mirrors y" with scenarios {
  files = Files {
    parts: "part,quantity,positions\n10k,1,R1\n1u,1,C1\nDNP,1,R2\n",
    placements: placements_heading + "R1,10,5,mm,0,top\nC1,20,8,mm,30,bottom\nR2,20,5,mm,45,top\n",
    panel: panel_heading + "A,50,40,mm,90,bottom\n",
  }

  with_files(files, () => {
    expect run_command("{command} --panel panel.csv --size 4x2in --flip front-back")
      == CommandResult {
        stdout: "base top: 1 check on 1 board\nbase bottom: 2 checks on 1 board\n0 disagreements\n",
      }

    expect read_file("out/base.top.inspection.csv")
      == list_heading + "A,C1,present,1u,42,20,240,top\n"
    expect read_file("out/base.bottom.inspection.csv")
      == list_heading + "A,R1,present,10k,45,20.8,90,bottom\nA,R2,empty,,45,30.8,135,bottom\n"
  })
}

test "a clash on one side blocks both lists" with scenarios {
  files = Files {
    parts: "part,quantity,positions\n10k,1,R1\nDNP,1,R2\n22k,1,R3\n1u,1,C1\n2u,1,C1\n",
    placements: placements_heading
      + "R1,10,5,mm,0,top\nR2,10,5,mm,90,top\nR3,15,5,mm,0,top\nC1,10,5,mm,0,bottom\n",
    variants: "variant,positions,part\nfull,,\nlite,C1,DNP\n",
    panel: panel_heading + "A,50,0,mm,0,top\nB,50,0,mm,0,bottom\nC,50,40,mm,180,top\n",
  }

  with_files(files, () => {
    options = "--variants variants.csv --panel panel.csv --size 10x4cm --flip left-right"
    expect run_command("{command} {options}") == CommandResult {
      exit_code: 3,
      stdout: "full: blocked\nlite top: 5 checks on 3 boards\n"
        + "lite bottom: 4 checks on 3 boards\n4 disagreements\n",
    }

    expect read_file("out/full.top.inspection.csv") is none
    expect read_file("out/full.bottom.inspection.csv") is none
  })
}

test "a side with no checks gets a list with only headings" with scenarios {
  files = Files {
    parts: "part,quantity,positions\n10k,2,R1-R2\n",
    placements: placements_heading + "R1,10,5,mm,0,top\nR2,400,200,mm,0,top\n",
  }

  with_files(files, () => {
    expect run_command("{command} --size 2000x1000mil --flip front-back") == CommandResult {
      exit_code: 1,
      stdout: "base top: 2 checks on 1 board\nbase bottom: 0 checks on 1 board\n1 disagreement\n",
    }

    expect read_file("out/base.bottom.inspection.csv") == list_heading
    expect read_file("out/disagreements.csv")
      == report_heading + ",off_panel,R2,placements,3,it lands outside the panel on board 1\n"
  })
}

test "a bad flip, or one without a size, is refused, and changes no file" with scenarios {
  with_files(two_sided, () => {
    write_file("out/base.top.inspection.csv", "earlier")
    expect run_command("{command} --flip left-right") == refused("--flip needs --size")

    flip = each("sideways", "left_right", "left", "")
    expect run_command("{command} --size 160x100mm --flip={flip}")
      == refused("--flip has to be left-right or front-back")
    expect read_file("out/base.top.inspection.csv") == "earlier"
    expect read_file("out/disagreements.csv") is none
  })
}
