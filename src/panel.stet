// The panel: several copies of the board, each moved, and perhaps turned or lying face down.
import ./cells { BadCell }
import ./measures { Coordinate, Millimeters, Rotation, Unit }
import ./placements { Side, Spot }
import ./sheet { Format, OpenFile, Row, Sheet }

// Boards only make quarter turns, which keep every coordinate exact.
pub table Turn   | degrees: Rotation {
  upright        | 0
  quarter        | 90
  half           | 180
  three_quarters | 270
}

// A board whose side is bottom is first turned over about its own y axis. Then it turns
// counterclockwise about its own origin, and that origin goes to (x, y).
pub data Board { name: Text, x: Coordinate, y: Coordinate, turn: Turn, side: Side = :top }

pub type Extent = Coordinate where it > 0

// The panel runs from (0, 0) to (width, height), edges included.
pub data PanelSize { width: Extent, height: Extent }

// `size` is none if the user didn't give one.
pub data Panel { boards: List<Board>, size: PanelSize? }

// A place on the panel. Its side is the panel's, which isn't a flipped board's own.
pub data PanelSpot { x: Millimeters, y: Millimeters, rotation: Rotation, side: Side }

// The only board when there's no panel file.
pub fn single_board() -> Board { Board { name: "1", x: 0, y: 0, turn: :upright } }

pub fn Board.place(self, spot: Spot) -> PanelSpot {
  spec x = if @side is :top { spot.x.units } else { -spot.x.units }
  spec angle = if @side is :top { spot.rotation.units } else { 180_000 - spot.rotation.units }

  // This is the usual rotation matrix.
  claim result.x.units == @x.units + x * cosine(@turn) - spot.y.units * sine(@turn)
  claim result.y.units == @y.units + x * sine(@turn) + spot.y.units * cosine(@turn)
  claim (result.rotation.units - angle - @turn.degrees.units) % 360_000 == 0
  claim (result.side == spot.side) == (@side is :top)
  claim never panics

  laid = if @side is :top { spot } else { turned_over(spot) }
  (right, up) = match @turn {
    :upright => (laid.x, laid.y)
    :quarter => (-laid.y, laid.x)
    :half => (-laid.x, -laid.y)
    :three_quarters => (laid.y, -laid.x)
  }

  rotation = measures.rotation_of(laid.rotation + @turn.degrees)

  PanelSpot { x: @x + right, y: @y + up, rotation, side: laid.side }
}

fn turned_over(spot: Spot) -> Spot {
  Spot {
    x: -spot.x,
    y: spot.y,
    rotation: measures.rotation_of(180 - spot.rotation),
    side: if spot.side is :top { :bottom } else { :top },
  }
}

spec fn sine(turn: Turn) -> Int {
  if turn.degrees == 90 { 1 } else if turn.degrees == 270 { -1 } else { 0 }
}

spec fn cosine(turn: Turn) -> Int {
  if turn.degrees == 0 { 1 } else if turn.degrees == 180 { -1 } else { 0 }
}

// Two checks never land on one place, unless they were at one place on the board.
pub proof fn spots_stay_apart(board: Board, a: Spot, b: Spot) {
  claim if board.place(a) == board.place(b) { a == b }
}

// Returns the first board on which the spot lands outside the panel.
pub fn Panel.first_board_outside(self, spot: Spot) -> read Board? {
  claim (result is not none) == @is_ever_outside(spot)
  claim if result is some(first) {
    any at, board in @boards {
      board == first
        and @is_outside(board, spot)
        and every earlier in 0..at { not @is_outside(@boards[earlier], spot) }
    }
  }

  size = try @size
  @boards.first_where(board => not size.has(board.place(spot)))
}

pub fn PanelSize.has(self, spot: PanelSpot) -> Bool {
  0 <= spot.x <= @width and 0 <= spot.y <= @height
}

pub spec fn Panel.is_outside(self, board: Board, spot: Spot) -> Bool {
  place = board.place(spot)
  @size is some(size)
    and (place.x < 0 or place.y < 0 or place.x > size.width or place.y > size.height)
}

pub spec fn Panel.is_ever_outside(self, spot: Spot) -> Bool {
  opaque
  any board in @boards { @is_outside(board, spot) }
}

const format = Format { required: [:board, :x, :y, :units, :rotation], optional: [:side] }

pub fn read(text: Str) -> Sheet<Board> {
  claim if succeeds {
    any OpenFile.rows(file) returned rows {
      file.is_from(text)
        and result.items.size == rows.size
        and every at, board in result.items { board.is_read_from(rows[at]) }
    }
  }

  var names = Set<Text>(), places = Set<(Millimeters, Millimeters, Turn, Side)>()
  sheet.open(text, format).parse_rows(row => {
    board = parse_board(row)
    if not names.add(board.name) {
      fail BadCell { reason: "there's already a board named '{board.name}'" }
    }

    if not places.add((board.x, board.y, board.turn, board.side)) {
      fail BadCell { reason: "board '{board.name}' lies exactly on an earlier board" }
    }

    board
  })
}

spec fn Board.is_read_from(self, row: Row) -> Bool {
  @name == row.cell(:board) and placements.has_pose(row, none, @x, @y, @turn.degrees)
}

fn parse_board(row: Row) -> Board {
  claim if succeeds { result.is_read_from(row) }

  side = placements.side_of(row)
  unit = measures.parse_unit(row.filled_cell(:units))
  rotation = measures.parse_rotation(row.filled_cell(:rotation))
  Board {
    name: row.filled_cell(:board),
    x: measures.parse_coordinate(row.filled_cell(:x), unit),
    y: measures.parse_coordinate(row.filled_cell(:y), unit),
    turn: Turn.all.first_where(turn => turn.degrees == rotation)
      else fail BadCell { reason: "a board's rotation has to be a multiple of 90" },
    side,
  }
}

const number_chars = ascii_set("+-.0123456789")

// Reads a size such as 160x100mm.
pub fn parse_size(text: Str) -> PanelSize {
  (width, some(rest)) = text.cut('x') else fail not_a_size(text)
  unit_at = rest.skip(0, number_chars)
  if unit_at == 0 or unit_at == rest.size { fail not_a_size(text) }

  unit = measures.parse_unit(rest[unit_at..])
  PanelSize { width: parse_extent(width, unit), height: parse_extent(rest[..unit_at], unit) }
}

fn parse_extent(text: Str, unit: Unit) -> Extent {
  Extent.of(measures.parse_coordinate(text, unit))
    else fail BadCell { reason: "'{text}' isn't above zero, to the nearest nanometer" }
}

fn not_a_size(text: Str) -> BadCell {
  BadCell { reason: "'{text}' isn't a width, a height and a unit, such as 160x100mm" }
}
