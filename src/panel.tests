import ./sheet { BadLine }

const heading = "board,x,y,units,rotation\n"

test "a board turns counterclockwise about its origin, and then moves" {
  boards = read(heading + "A,100,50,mm,0\nB,100,50,mm,90\nC,10,5,cm,180\nD,100,50,mm,-90").items
  spot = Spot { x: 3, y: 1, rotation: 180, side: :bottom }
  expect boards.map(board => board.place(spot)) == [
    PanelSpot { x: 103, y: 51, rotation: 180, side: :bottom },
    PanelSpot { x: 99, y: 53, rotation: 270, side: :bottom },
    PanelSpot { x: 97, y: 49, rotation: 0, side: :bottom },
    PanelSpot { x: 101, y: 47, rotation: 90, side: :bottom },
  ]
}

test "the farthest spot on the farthest board is exact" {
  far: Coordinate = 1_000_000_000_000
  board = Board { name: "A", x: far, y: -far, turn: :half }
  expect board.place(Spot { x: -far, y: far, rotation: 359.999, side: :top })
    == PanelSpot { x: far * 2, y: far * -2, rotation: 179.999, side: :top }
}

test "a board that repeats another, or is at a slant, is refused" {
  second = each("A,50,0,mm,0", "B,1,0,in,360", "B,50,0,mm,45", ",50,0,mm,0")
  expect read(heading + "A,25.4,0,mm,0\n{second}") fails BadLine { line: 3, .. }
}

const heading_with_side = "board,x,y,units,rotation,side\n"

test "a flipped board is turned over before it turns and moves" {
  boards = read(heading_with_side + "A,100,50,mm,0,B\nB,100,50,mm,90,B\nC,100,50,mm,270,B").items
  spot = Spot { x: 3, y: 1, rotation: 200, side: :bottom }
  expect boards.map(board => board.place(spot)) == [
    PanelSpot { x: 97, y: 51, rotation: 340, side: :top },
    PanelSpot { x: 99, y: 47, rotation: 70, side: :top },
    PanelSpot { x: 101, y: 53, rotation: 250, side: :top },
  ]
}

table Face | text: Str | side: Side? {
  top      | "Top"     | :top
  t        | "T"       | :top
  front    | "front"   | :top
  bottom   | "BOTTOM"  | :bottom
  b        | "b"       | :bottom
  back     | "back"    | :bottom
  blank    | ""        | none
  unknown  | "flipped" | none
}

type SideHeading = side | layer | tb

test "each board gets its side, and a panel is refused at the first that can't be read" (
  first: Face,
  others: List<Face>,
  side: SideHeading,
) {
  faces = [first] + others
  var plain = Text(heading), with_sides = "{side.name},{heading}"
  for at, face in faces {
    row = "{at},{at},0,mm,0\n"
    plain.add(row)
    with_sides.add("{face.text},{row}")
  }

  if faces.find_where(face => face.side is none) is some(at) {
    expect read(with_sides) fails BadLine { line, .. } and line == at + 2
  } else {
    boards = read(with_sides).items
    expect boards.map(board => board.side) == faces.filter_map(face => face.side)
    expect boards.map(board => Board { ..board, side: :top }) == read(plain).items
  }
}

test "a size may be in any unit that the files accept" {
  text = each("101.6x50.8mm", "10.16x5.08CM", "101600x50800µm", "4000x2000thou", "+4.x+2.0inches")
  expect parse_size(text) == PanelSize { width: 101.6, height: 50.8 }
}

test "a size is rounded like a coordinate, and then has to be above zero" {
  expect parse_size(".0000005x1000000000000mm")
    == PanelSize { width: 0.000001, height: 1_000_000_000_000 }

  number = each("0", "-1", "0.0000004", "1000000000000.000001")
  expect parse_size(each("{number}x100mm", "160x{number}mm")) fails BadCell { .. }
}

test "what isn't two numbers joined by x and then a unit is refused" {
  text = each(
    "",
    "x",
    "160mm",
    "160x100",
    "160xmm",
    "x100mm",
    "160x100m",
    "160mmx100mm",
    "160x100x2mm",
    "160X100mm",
    "160×100mm",
    "160x100 mm",
    "1e2x1mm",
    "1x1e2mm",
    "1x1,5mm",
    "1x1.2.3mm",
    "1x-mm",
  )
  expect parse_size(text) fails BadCell { .. }
}

test "the panel file doesn't take a design tool's headings" {
  expect read(
    "board,{each("PosX", "Mid X", "Center-X", "x (mm)")},y,units,rotation\nA,0,0,mm,0\n"
  ) fails BadLine { line: 1, reason: "there's no x column" }
}
