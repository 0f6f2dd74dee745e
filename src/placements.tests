import ./sheet { BadLine }

test "each line has its own units" {
  expect read("position,x,y,units,rotation,side\nr1,1.5,-2,mm,-90,Top\nC1,100,50,mil,45,B\n").items
    == [
      Placement {
        line: 2,
        position: "R1",
        spot: Spot { x: 1.5, y: -2, rotation: 270, side: :top },
      },
      Placement {
        line: 3,
        position: "C1",
        spot: Spot { x: 2.54, y: 1.27, rotation: 45, side: :bottom },
      },
    ]
}

test "without a side column, everything is on top" {
  expect read("position,x,y,units,rotation\nR1,0,0,mm,0\n").items[0].spot.side == :top
}

test "nothing on a line is guessed" {
  line = each("R1,1,1,,0,top", "R1,,1,mm,0,top", "R1,1,1,mm,,top", "R1,1,1,mm,0,", "R1,1,1,mm,0,up")
  expect read("position,x,y,units,rotation,side\n{line}\n") fails BadLine { line: 2, .. }
}

test "a line places one position, and not a group" {
  expect read("position,x,y,units,rotation\nR1-R2,0,0,mm,0\n") fails BadLine { line: 2, .. }
}

test "each spelling means its own side" {
  expect parse_side(each("top", "T", "TopLayer", "front", "F")) == :top
  expect parse_side(each("bottom", "B", "BottomLayer", "bot", "back")) == :bottom
}

test "the columns may have their other headings" {
  position = each("Designator", "Reference", "Ref")
  expect read("Layer,Rot,Unit,Y,X,{position}\nbottom,90,mm,2,1,R1\n").items == [
    Placement { line: 2, position: "R1", spot: Spot { x: 1, y: 2, rotation: 90, side: :bottom } },
  ]
}

test "a mark is read as in the parts list" {
  (heading, line) = ("position,x,y,units,rotation", "R1,0,0,mm,0")
  expect read("{heading},Fitted\n{line},Not Fitted").items[0].is_marked_omitted
  expect not read("{heading},dnp\n{line},").items[0].is_marked_omitted
  expect read("{heading},dnp\n{line},maybe") fails BadLine { line: 2, .. }
  expect read("{heading},Fitted\n{line},") fails BadLine { line: 2, .. }
  expect read("{heading},dnp,Fitted\n{line},no,yes") fails BadLine { line: 1, .. }
}

// Reads a line whose cells under these headings are 1, 2 and so on. Returns its x and y, or why
// it's refused.
fn point_under(headings: [Str], separator: Str = ",") -> Text {
  above = ["ref", "units", "rot", headings.join(separator)].join(separator)
  var line = ["R1", "mm", "0"].join(separator)
  for number in 1..=headings.size { line.add("{separator}{number}") }
  placed = (read("{above}\n{line}\n").items) catch e { return e.reason }
  [placed[0].spot.x, placed[0].spot.y].map(it => it.text().without_trailing_zeros()).join(",")
}

test "x and y may have a design tool's headings, with or without brackets" {
  (x, y) = each(("X", "Y"), ("PosX", "posy"), ("Mid X", "MID Y"), ("Center-X", "center-Y"))
  ending = each("", "(mm)", " (mm)", "\u{a0}( MM ) ")
  expect point_under(["{y}{ending}", "{x}{ending}"], each(",", ";", "\t", "|")) == "2,1"
}

test "a heading that's only like a design tool's is ignored" {
  other = each("MidX", "Mid", "Pad X", "PosX2", "X (mm", "X mm)", "X (mm) old", "(X)", "X [mm]")
  expect point_under([other, "y"]) == "there's no x column"
  expect point_under([other, "PosX", "y"]) == "2,3"
}

test "only the headings for x and y may have brackets" {
  expect read("ref,x,y,units,rot (deg)\nR1,1,2,mm,0\n") fails BadLine {
    line: 1,
    reason: "there's no rotation column",
  }
}

test "a plain x or y wins, for its own column" {
  expect point_under(["PosX", "Mid X", "X", "X (old)", "y", "Mid Y"]) == "3,5"
  expect point_under(["PosX", "x", "PosY"]) == "2,3"
}

test "otherwise two headings for x or y are refused" {
  expect point_under(["PosX", "Mid X", "y"]) == "'PosX' and 'Mid X' could each be the x column"
  expect point_under(["x", "Y(mm)", "Y(in)"]) == "'Y(mm)' and 'Y(in)' could each be the y column"
  expect point_under(["PosX", "x", "X", "y"]) == "'x' and 'X' could each be the x column"
}

test "what looks like headings inside an ignored one doesn't change the separator" {
  expect point_under(["x", "y", "was,ref,PosX,PosY,units,rot,side"], ";") == "1,2"
  expect point_under(["x", "y", "was,ref,x,y,rot"], ";") == "1,2"
  expect point_under(["PosX", "PosY", "offset, x, y, rot, side"], ";") == "1,2"
}

test "a file with no units column is in the given unit" {
  (unit, length) = each(
    (Unit.micrometer, "25400"),
    (Unit.millimeter, "25.4"),
    (Unit.centimeter, "2.54"),
    (Unit.mil, "1000"),
    (Unit.inch, "1"),
  )
  expect read("ref,x,y,rot\nR1,{length},-{length},90\n", unit).items[0].spot
    == Spot { x: 25.4, y: -25.4, rotation: 90, side: :top }
}

test "the given unit doesn't fill in a blank units cell" {
  expect read("ref,x,y,units,rot\nR1,1,1,mm,0\nR2,2,1,,0\n", :millimeter) fails BadLine {
    line: 3,
    reason: "the units cell is blank",
  }
}

test "a heading that names another unit than the given one is refused" {
  (headings, rivals) = each(
    ("y,X (mil)", "'X (mil)' and --units"),
    ("y,PosX( INCH )", "'PosX( INCH )' and --units"),
    ("x,Mid Y (cm)", "'Mid Y (cm)' and --units"),
    ("X (mm),Center-Y(µm)", "'X (mm)' and 'Center-Y(µm)'"),
  )
  expect read("\nref,{headings},rot\nR1,1,1,0\n", :millimeter) fails BadLine { line: 2, reason }
    and reason == "{rivals} name different units"
}

test "brackets that agree or aren't read leave the given unit alone" {
  headings = each("X (thou),Y (MILS),note", "x,y,X (pad)", "x,y,X (mm)", "x,y,Height (mm)")
  expect read("ref,rot,{headings}\nR1,0,1000,500,1\n", :mil).items[0].spot
    == Spot { x: 25.4, y: 12.7, rotation: 0, side: :top }
}

test "brackets that don't hold just one unit are refused, even beside a units column" {
  heading = each("X (pad)", "X ()", "PosX(ft)", "X\u{a0}(pad (1))", "X (mm) (mm)")
  expect point_under([heading, "y"])
    == "the brackets in '{heading}' have to hold just one unit, such as mm"
}

test "two pairs of brackets are refused, even with a given unit" {
  expect read("\nref,x,Mid Y (pad) (cm),rot\nR1,1,1,0\n", :millimeter) fails BadLine {
    line: 2,
    reason: "the brackets in 'Mid Y (pad) (cm)' have to hold just one unit, such as mm",
  }
}

test "headings that name different units are refused" {
  expect point_under(["X (mm)", "Y (in)"]) == "'X (mm)' and 'Y (in)' name different units"
}

test "a units cell has to agree with each heading that names a unit" {
  given: Unit? = each(none, some(Unit.inch))
  (headings, cell) = (each("X (mm),Y (mm)", "X (mm),y", "x,Y (mm)"), each("mil", ""))
  expect read(
    "ref,{headings},units,rot\nR1,1,1,MM,0\nR2,1000,500,{cell},0\n",
    given,
  ) fails BadLine { line: 3, .. }
}

// What may follow the name in a heading for x or y.
table Ending | text: Str      | unit: Unit? {
  nothing    | ""             | none
  mm         | "(mm)"         | Unit.millimeter
  mils       | " ( MILS )"    | Unit.mil
  thou       | "(\u{a0}thou)" | Unit.mil
  inch       | " (Inch)"      | Unit.inch
  micro      | "(µm)"         | Unit.micrometer
  cm         | "(cm) "        | Unit.centimeter
  empty      | "()"           | none
  feet       | "(ft)"         | none
  remark     | " (size)"      | none
  phrase     | " (in mm)"     | none
  two_pairs  | " (pad) (mm)"  | none
  twice      | "(mm)(mm)"     | none
  nested     | "((mm))"       | none
}

table length_of_1000(unit: Unit) -> Coordinate {
  :micrometer => 1
  :millimeter => 1000
  :centimeter => 10_000
  :mil        => 25.4
  :inch       => 25_400
}

// The unit that a row is in, or none if the file has to be refused.
fn agreed_unit(x: Ending, y: Ending, cell: Unit?, given: Unit?) -> Unit? {
  if [x, y].any(it => it is not :nothing and it.unit is none) { return none }
  if cell is none and given is none and (x is :nothing or y is :nothing) { return none }

  [unit] = Set.of([x.unit, y.unit, cell else given].filter_map(it => it)).keys() else return none
  unit
}

test "a row is read just when its headings, and its units cell or else the given unit, agree" {
  (x, y) = (each(Ending.all), each(Ending.all))
  units: List<Unit?> = [none, :micrometer, :millimeter, :centimeter, :mil, :inch]
  for cell in units {
    text = if cell is some(unit) {
      "ref,X{x.text},PosY{y.text},rot,units\nR1,1000,1000,0,{unit.spellings.cut(' ').0}\n"
    } else {
      "ref,X{x.text},PosY{y.text},rot\nR1,1000,1000,0\n"
    }

    for given in units {
      if agreed_unit(x, y, cell, given) is some(unit) {
        length = length_of_1000(unit)
        expect read(text, given).items[0].spot
          == Spot { x: length, y: length, rotation: 0, side: :top }
      } else {
        expect read(text, given) fails BadLine { .. }
      }
    }
  }
}
