// The placement file, which says where each position is.
import ./cells { BadCell, is_one_of }
import ./measures { Coordinate, Rotation, Unit }
import ./omissions
import ./positions { Position }
import ./sheet { Column, Format, Headings, OpenFile, Row, Sheet }

pub table Side | spellings: Str {
  top          | "top t toplayer front f"
  bottom       | "bottom b bottomlayer bot back"
}

// A place on one board. Both sides are measured as seen from the top.
pub data Spot { x: Coordinate, y: Coordinate, rotation: Rotation, side: Side }

// Two footprints share a spot if this is the same for both, whatever their rotations.
pub type Location = (Coordinate, Coordinate, Side)

pub fn Spot.location(self) -> Location { (@x, @y, @side) }

// The mark is only compared with the parts list, and never changes a check.
pub data Placement { line: Int, position: Position, spot: Spot, is_marked_omitted: Bool = false }

const format = Format {
  required: [:position, :x, :y, :rotation],
  optional: [:units, :side, :dnp, :fitted],
  allows_exported_headings: true,
}

// `units_option` is the value of --units, for a file with no units column. It isn't needed if both
// headings name a unit.
pub fn read(text: Str, units_option: Unit? = none) -> Sheet<Placement> {
  claim if succeeds {
    any OpenFile.rows(file) returned rows {
      file.is_from(text)
        and result.items.size == rows.size
        and any find_file_unit(_, _) returned file_unit {
          every at, each in result.items {
            each.line == rows[at].line
              and has_pose(rows[at], file_unit, each.spot.x, each.spot.y, each.spot.rotation)
          }
        }
    }
  }

  claim before find_file_unit(headings, option) {
    option == units_option and any sheet.open(source, _) returned file {
      source == text and identical(file.headings, headings)
    }
  }

  // No length is read in a unit other than one that its own heading names.
  claim if succeeds {
    any OpenFile.rows(file) returned rows {
      file.is_from(text) and result.items.size == rows.size and every at, each in result.items {
        follows_heading(each.spot.x, rows[at].cell(:x), file.headings.of(:x))
          and follows_heading(each.spot.y, rows[at].cell(:y), file.headings.of(:y))
      }
    }
  }

  file = sheet.open(text, format)
  file_unit = find_file_unit(file.headings, units_option)
  file.parse_rows(row => parse_placement(row, file_unit))
}

// Returns the unit that every row has to be in, or none if each may have its own. A file whose
// units are in doubt is refused, since a wrong guess would misplace every check.
fn find_file_unit(headings: Headings, units_option: Unit?) -> Unit? {
  claim if succeeds and not headings.has(:units) {
    if units_option is none {
      headings.of(:x).has('(') and headings.of(:y).has('(')
    } else {
      result == units_option
    }
  }

  claim if succeeds {
    fits_heading(headings.of(:x), result) and fits_heading(headings.of(:y), result)
  }

  (x, y) = (headings.of(:x), headings.of(:y))
  (x_unit, y_unit) = (heading_unit(headings, :x), heading_unit(headings, :y))
  has_both = x_unit is not none and y_unit is not none
  if has_both and x_unit != y_unit {
    fail headings.refusal("'{x}' and '{y}' name different units")
  }

  named = x_unit else y_unit
  if headings.has(:units) or (has_both and units_option is none) { return named }
  if units_option is none {
    fail headings.refusal("there's no units column, so give --units")
  }

  if named is not none and named != units_option {
    heading = if x_unit is none { y } else { x }
    fail headings.refusal("'{heading}' and --units name different units")
  }

  units_option
}

fn heading_unit(headings: Headings, column: Column) -> Unit? {
  heading = headings.of(column)
  measures.parse_unit(try sheet.split_brackets(heading).1) catch _ {
    fail headings.refusal("the brackets in '{heading}' have to hold just one unit, such as mm")
  }
}

// These are the row's own numbers, in the row's own units, or the file's if it has no such cell.
pub spec fn has_pose(
  row: Row,
  file_unit: Unit?,
  x: Coordinate,
  y: Coordinate,
  rotation: Rotation,
) -> Bool {
  opaque
  measures.is_angle(rotation, row.cell(:rotation)) and any unit in Unit.all {
    (if row.has(:units) { is_one_of(row.cell(:units), unit.spellings) } else { file_unit == unit })
      and x.units == measures.scaled(row.cell(:x), unit.nanometers)
      and y.units == measures.scaled(row.cell(:y), unit.nanometers)
  }
}

// If the heading has brackets, all that they hold is a unit, and the cell is read in that unit.
spec fn follows_heading(length: Coordinate, cell: Str, heading: Str) -> Bool {
  (_, some(rest)) = heading.cut('(') else return true
  any unit in Unit.all {
    is_one_of(sheet.visible(rest.trim_suffix(")")), unit.spellings)
      and length.units == measures.scaled(cell, unit.nanometers)
  }
}

// If the heading has brackets, all that they hold is this unit.
spec fn fits_heading(heading: Str, unit: Unit?) -> Bool {
  (_, some(rest)) = heading.cut('(') else return true
  unit is some(it) and is_one_of(sheet.visible(rest.trim_suffix(")")), it.spellings)
}

fn parse_placement(row: Row, file_unit: Unit?) -> Placement {
  claim if succeeds {
    result.line == row.line
      and has_pose(row, file_unit, result.spot.x, result.spot.y, result.spot.rotation)
  }

  claim if succeeds and file_unit is some(unit) {
    result.spot.x.units == measures.scaled(row.cell(:x), unit.nanometers)
      and result.spot.y.units == measures.scaled(row.cell(:y), unit.nanometers)
  }

  unit = unit_of(row, file_unit)
  Placement {
    line: row.line,
    position: positions.parse(row.filled_cell(:position)),
    spot: Spot {
      x: measures.parse_coordinate(row.filled_cell(:x), unit),
      y: measures.parse_coordinate(row.filled_cell(:y), unit),
      rotation: measures.parse_rotation(row.filled_cell(:rotation)),
      side: side_of(row),
    },
    is_marked_omitted: omissions.is_marked_omitted(row),
  }
}

fn unit_of(row: Row, file_unit: Unit?) -> Unit {
  if not row.has(:units) and file_unit is some(unit) { return unit }

  cell = row.filled_cell(:units)
  own = measures.parse_unit(cell)
  if file_unit is some(unit) and unit != own {
    fail BadCell { reason: "the units cell says '{cell}', but a heading says {unit.name}" }
  }

  own
}

pub fn side_of(row: Row) -> Side {
  if row.has(:side) { parse_side(row.filled_cell(:side)) } else { :top }
}

fn parse_side(text: Str) -> Side {
  Side.all.first_where(side => is_one_of(text, side.spellings))
    else fail BadCell { reason: "'{text}' isn't top or bottom" }
}
