import ./sheet { BadLine }

const heading = "board,x,y,units,rotation\n"

test "a board turns counterclockwise about its origin, and then moves" {
  boards = read(heading + "A,100,50,mm,0\nB,100,50,mm,90\nC,10,5,cm,180\nD,100,50,mm,-90")
  spot = Spot { x: 3, y: 1, rotation: 180, side: :bottom }
  expect boards.map(board => board.place(spot)) == [
    PanelSpot { x: 103, y: 51, rotation: 180, side: :bottom },
    PanelSpot { x: 99, y: 53, rotation: 270, side: :bottom },
    PanelSpot { x: 97, y: 49, rotation: 0, side: :bottom },
    PanelSpot { x: 101, y: 47, rotation: 90, side: :bottom },
  ]
}

test "the farthest spot on the farthest board is exact" {
  far: Coordinate = 1_000_000_000_000
  board = Board { name: "A", x: far, y: -far, turn: :half }
  expect board.place(Spot { x: -far, y: far, rotation: 359.999, side: :top })
    == PanelSpot { x: far * 2, y: far * -2, rotation: 179.999, side: :top }
}

test "a board that repeats another, or is at a slant, is refused" {
  second = each("A,50,0,mm,0", "B,1,0,in,360", "B,50,0,mm,45", ",50,0,mm,0")
  expect read(heading + "A,25.4,0,mm,0\n{second}") fails BadLine { line: 3, .. }
}

table Face | text: Str | is_up: Bool {
  top      | "Top"     | true
  t        | "T"       | true
  front    | "front"   | true
  bottom   | "BOTTOM"  | false
  b        | "b"       | false
  back     | "back"    | false
  blank    | ""        | false
  unknown  | "flipped" | false
}

type SideHeading = side | layer | tb

test "a panel is refused at its first board that isn't plainly face up" (
  first: Face,
  others: List<Face>,
  side: SideHeading,
) {
  faces = [first] + others
  var plain = Text(heading), with_sides = "{side.name},{heading}"
  for at, face in faces {
    row = "{at},{at},0,mm,0\n"
    plain.add(row)
    with_sides.add("{face.text},{row}")
  }

  if faces.find_where(face => not face.is_up) is some(at) {
    expect read(with_sides) fails BadLine { line, .. } and line == at + 2
  } else {
    expect read(with_sides) == read(plain)
  }
}
