// A design tool's headings, and where the placement file's units come from.
import server/scenarios { CommandResult, read_file, run_command, write_file }
import ./scenes {
  Files, command, list_heading, mixed_units, one_sided, refused, report_heading, resistors_only,
  with_files,
}

const export_without_units = """
  Ref,Val,Package,PosX,PosY,Rot,Side
  "C1","1u","C_0603",20.000000,-8.250000,-90.000000,bottom
  "R1","10k","R_0603",10.500000,-5.000000,90.000000,top
  """

const export_in_mils = """
  "Designator","Comment","Layer","Center-X(mil)","Center-Y(mil)","Rotation"
  "R1","10k","TopLayer","1000","500","0"
  "C1","1u","BottomLayer","1001","250","180"
  """

test "a design tool's headings are ignored beside plain ones" with scenarios {
  both = """
    position,PosX,x,X (old),y,Mid Y,units,rotation
    R1,900,10,800,5,700,mm,0
    C1,900,15,800,5,700,mm,0
    """
  files = Files { ..one_sided, placements: both }
  with_files(files, () => {
    expect run_command("{command} --size 20x20mm") == CommandResult {
      stdout: "base: 2 checks on 1 board\n0 disagreements\n",
      stderr: "boardcheck: placements.csv: ignored columns: 'PosX', 'X (old)', 'Mid Y'\n",
    }
  })
}

test "an export with two headings for x is refused" with scenarios {
  files = Files { ..one_sided, placements: "Ref,PosX,Mid X,PosY,Rot\nR1,10,10,5,0\nC1,15,15,5,0\n" }
  with_files(files, () => {
    expect run_command("{command} --units mm")
      == refused("placements.csv:1: 'PosX' and 'Mid X' could each be the x column")
  })
}

test "an export with no units column is read in the units of --units" with scenarios {
  files = Files { ..one_sided, placements: export_without_units }
  with_files(files, () => {
    expect run_command(command)
      == refused("placements.csv:1: there's no units column, so give --units")
    expect run_command("{command} --units mm") == CommandResult {
      stdout: "base: 2 checks on 1 board\n0 disagreements\n",
      stderr: "boardcheck: placements.csv: ignored columns: 'Val', 'Package'\n",
    }

    expect read_file("out/base.inspection.csv")
      == list_heading + "1,C1,present,1u,20,-8.25,270,bottom\n1,R1,present,10k,10.5,-5,90,top\n"
  })
}

test "a units column wins over --units" with scenarios {
  files = Files {
    ..one_sided,
    placements: "position,Mid X,Mid Y,units,rotation\nR1,10,5,mm,0\nC1,500,250,mil,0\n",
  }

  with_files(files, () => {
    expect run_command("{command} --units in --size 20x20mm")
      == CommandResult { stdout: "base: 2 checks on 1 board\n0 disagreements\n" }
    expect read_file("out/base.inspection.csv")
      == list_heading + "1,C1,present,1u,12.7,6.35,0,top\n1,R1,present,10k,10,5,0,top\n"
  })
}

test "an unknown unit is refused, even if it isn't needed, and changes no file" with scenarios {
  unit = each("px", "m", "")
  files = Files { ..one_sided, placements: each(export_without_units, mixed_units.placements) }
  with_files(files, () => {
    write_file("out/base.inspection.csv", "earlier")
    expect run_command("{command} --units={unit}")
      == refused("--units: '{unit}' isn't one of the units mm, cm, um, mil and in")
    expect read_file("out/base.inspection.csv") == "earlier"
    expect read_file("out/disagreements.csv") is none
  })
}

test "a unit that both headings name is the file's own" with scenarios {
  files = Files {
    ..one_sided,
    placements: "Ref,Center-X(mil),Center-Y ( MILS ),Rot\nR1,1000,500,0\nC1,1001,250,0\n",
  }

  with_files(files, () => {
    expect run_command("{command} --size 25.4x12.7mm")
      == CommandResult { exit_code: 1, stdout: "base: 2 checks on 1 board\n1 disagreement\n" }
    expect read_file("out/base.inspection.csv")
      == list_heading + "1,C1,present,1u,25.4254,6.35,0,top\n1,R1,present,10k,25.4,12.7,0,top\n"
    expect read_file("out/disagreements.csv")
      == report_heading + ",off_panel,C1,placements,3,it lands outside the panel on board 1\n"
  })
}

test "a unit in just one heading isn't enough" with scenarios {
  files = Files { ..one_sided, placements: "Ref,Center-X(mm),PosY,Rot\nR1,10,5,0\nC1,20,5,0\n" }
  with_files(files, () => {
    expect run_command(command)
      == refused("placements.csv:1: there's no units column, so give --units")
  })
}

test "an export in mils isn't read as millimeters" with scenarios {
  files = Files { ..one_sided, placements: export_in_mils }
  with_files(files, () => {
    expect run_command("{command} --units mm")
      == refused("placements.csv:1: 'Center-X(mil)' and --units name different units")
    expect read_file("out/disagreements.csv") is none
  })
}

test "headings that name different units are refused before a row that's short" with scenarios {
  files = Files {
    ..resistors_only,
    placements: "\u{feff}\n\nRef\tX (mm)\tY (in)\tRot\nR1\t1\t1\t0\nR2\t2\n",
  }

  with_files(files, () => {
    expect run_command(command)
      == refused("placements.csv:3: 'X (mm)' and 'Y (in)' name different units")
  })
}

test "a row whose units aren't its headings' is refused" with scenarios {
  mixed = "Ref,Center-X(mil),Center-Y(mil),units,Rot\nC1,2000,500,thou,0\nR1,1000,500,mm,0\n"
  files = Files { ..one_sided, placements: mixed }
  with_files(files, () => {
    expect run_command(command)
      == refused("placements.csv:3: the units cell says 'mm', but a heading says mil")
    expect read_file("out/disagreements.csv") is none
  })
}

test "a heading with more than a unit in its brackets is refused" with scenarios {
  files = Files {
    ..one_sided,
    placements: "Ref,X (in mils),Y (in mils),Rot\nR1,1000,500,0\nC1,2000,500,0\n",
  }

  with_files(files, () => {
    expect run_command("{command} --units mm") == refused(
      "placements.csv:1: the brackets in 'X (in mils)' have to hold just one unit, such as mm"
    )
    expect read_file("out/disagreements.csv") is none
  })
}

test "--size has its own unit, whatever --units says" with scenarios {
  files = Files { ..one_sided, placements: export_in_mils }
  with_files(files, () => {
    expect run_command("{command} --units mil --size 25.4x12.7mm") == CommandResult {
      exit_code: 1,
      stdout: "base: 2 checks on 1 board\n1 disagreement\n",
      stderr: "boardcheck: placements.csv: ignored columns: 'Comment'\n",
    }

    expect read_file("out/base.inspection.csv")
      == list_heading
        + "1,C1,present,1u,25.4254,6.35,180,bottom\n1,R1,present,10k,25.4,12.7,0,top\n"
    expect read_file("out/disagreements.csv")
      == report_heading + ",off_panel,C1,placements,3,it lands outside the panel on board 1\n"
    expect run_command("{command} --units mil --size 1000x500")
      == refused("--size: '1000x500' isn't a width, a height and a unit, such as 160x100mm")
  })
}

test "the panel file has its own units, whatever --units says" with scenarios {
  files = Files {
    ..one_sided,
    placements: "Designator;MID X;Y (in);Layer;Rotation\nR1;1;0.5;T;0\nC1;2;1;B;90\n",
    panel: "board,x,y,units,rotation\nA,0,0,mm,0\nB,60,0,mm,0\n",
  }

  with_files(files, () => {
    options = "--panel panel.csv --units IN --size 110.8x25.4mm --flip left-right"
    expect run_command("{command} {options}") == CommandResult {
      stdout: "base top: 2 checks on 2 boards\n"
        + "base bottom: 2 checks on 2 boards\n0 disagreements\n",
    }

    expect read_file("out/base.top.inspection.csv")
      == list_heading + "A,R1,present,10k,25.4,12.7,0,top\nB,R1,present,10k,85.4,12.7,0,top\n"
    expect read_file("out/base.bottom.inspection.csv")
      == list_heading + "A,C1,present,1u,60,25.4,90,bottom\nB,C1,present,1u,0,25.4,90,bottom\n"
  })
}

test "the panel file needs its units column, even with --units" with scenarios {
  files = Files {
    ..one_sided,
    placements: export_without_units,
    panel: "board,x,y,rotation\nA,0,0,0\n",
  }

  with_files(files, () => {
    expect run_command("{command} --panel panel.csv --units mm")
      == refused("panel.csv:1: there's no units column")
  })
}
