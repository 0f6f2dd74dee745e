import ./sheet { BadLine }

test "each line has its own units" {
  expect read("position,x,y,units,rotation,side\nr1,1.5,-2,mm,-90,Top\nC1,100,50,mil,45,B\n") == [
    Placement { line: 2, position: "R1", spot: Spot { x: 1.5, y: -2, rotation: 270, side: :top } },
    Placement {
      line: 3,
      position: "C1",
      spot: Spot { x: 2.54, y: 1.27, rotation: 45, side: :bottom },
    },
  ]
}

test "without a side column, everything is on top" {
  expect read("position,x,y,units,rotation\nR1,0,0,mm,0\n")[0].spot.side == :top
}

test "nothing on a line is guessed" {
  line = each("R1,1,1,,0,top", "R1,,1,mm,0,top", "R1,1,1,mm,,top", "R1,1,1,mm,0,", "R1,1,1,mm,0,up")
  expect read("position,x,y,units,rotation,side\n{line}\n") fails BadLine { line: 2, .. }
}

test "a line places one position, and not a group" {
  expect read("position,x,y,units,rotation\nR1-R2,0,0,mm,0\n") fails BadLine { line: 2, .. }
}

test "each spelling means its own side" {
  expect parse_side(each("top", "T", "TopLayer", "front", "F")) == :top
  expect parse_side(each("bottom", "B", "BottomLayer", "bot", "back")) == :bottom
}

test "the columns may have their other headings" {
  position = each("Designator", "Reference", "Ref")
  expect read("Layer,Rot,Unit,Y,X,{position}\nbottom,90,mm,2,1,R1\n") == [
    Placement { line: 2, position: "R1", spot: Spot { x: 1, y: 2, rotation: 90, side: :bottom } },
  ]
}

test "a mark is read as in the parts list" {
  (heading, line) = ("position,x,y,units,rotation", "R1,0,0,mm,0")
  expect read("{heading},Fitted\n{line},Not Fitted")[0].is_marked_omitted
  expect not read("{heading},dnp\n{line},")[0].is_marked_omitted
  expect read("{heading},dnp\n{line},maybe") fails BadLine { line: 2, .. }
  expect read("{heading},Fitted\n{line},") fails BadLine { line: 2, .. }
  expect read("{heading},dnp,Fitted\n{line},no,yes") fails BadLine { line: 1, .. }
}
