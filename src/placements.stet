// The placement file, which says where each position is.
import ./cells { BadCell, is_one_of }
import ./measures { Coordinate, Rotation }
import ./positions { Position }
import ./sheet

pub table Side | spellings: Str {
  top          | "top t toplayer front f"
  bottom       | "bottom b bottomlayer bot back"
}

// A place on one board. Both sides are measured as seen from the top.
pub data Spot { x: Coordinate, y: Coordinate, rotation: Rotation, side: Side }

pub data Placement { line: Int, position: Position, spot: Spot }

pub fn read(text: Str) -> List<Placement> {
  sheet.read(text, [:position, :x, :y, :units, :rotation], [:side], row => {
    unit = measures.parse_unit(row.filled_cell(:units))
    Placement {
      line: row.line,
      position: positions.parse(row.filled_cell(:position)),
      spot: Spot {
        x: measures.parse_coordinate(row.filled_cell(:x), unit),
        y: measures.parse_coordinate(row.filled_cell(:y), unit),
        rotation: measures.parse_rotation(row.filled_cell(:rotation)),
        side: if row.has(:side) { parse_side(row.filled_cell(:side)) } else { :top },
      },
    }
  })
}

fn parse_side(text: Str) -> Side {
  Side.all.first_where(side => is_one_of(text, side.spellings))
    else fail BadCell { reason: "'{text}' isn't top or bottom" }
}
