// Lengths and angles. Neither is ever a float, so the same spot is the same in every unit.
import ./cells { BadCell, is_one_of }

// A length to the nanometer, of which an inch and a mil are both whole numbers.
pub type Millimeters = Decimal(6)

// A length from a file. The range only makes sure that two of them can be added.
pub type Coordinate = Millimeters where -1_000_000_000_000 <= it <= 1_000_000_000_000

pub type Degrees = Decimal(3)

// Counterclockwise, as seen from the top of the board.
pub type Rotation = Degrees where 0 <= it < 360

pub table Unit | nanometers: Int | spellings: Str {
  micrometer   | 1_000           | "um µm μm"
  millimeter   | 1_000_000       | "mm"
  centimeter   | 10_000_000      | "cm"
  mil          | 25_400          | "mil mils thou"
  inch         | 25_400_000      | "in inch inches"
}

pub fn parse_unit(text: Str) -> Unit {
  Unit.all.first_where(unit => is_one_of(text, unit.spellings))
    else fail BadCell { reason: "'{text}' isn't one of the units mm, cm, um, mil and in" }
}

pub fn parse_coordinate(text: Str, unit: Unit) -> Coordinate {
  Coordinate.of(Millimeters.units(parse_scaled(text, unit.nanometers))) else fail too_large(text)
}

// Any number of degrees is accepted, so -90 and 630 are both 270.
pub fn parse_rotation(text: Str) -> Rotation {
  Degrees.units(parse_scaled(text, 1000).floor_mod(360_000))
}

// Multiplies a decimal number by `scale`, and rounds to a whole number, with halves going away from
// zero. Design tools print any number of decimal places, so it works a digit at a time.
fn parse_scaled(text: Str, scale: Int) -> Int {
  unsigned = text.strip_prefix("-") else text.trim_prefix("+")
  (whole, after_point) = unsigned.cut('.')
  fraction = after_point else ""
  digits = "{whole}{fraction}"
  if digits.is_empty() or not digits.bytes.all(c => c.is_digit()) {
    fail BadCell { reason: "'{text}' isn't a number, such as -12.5" }
  }

  // This is long multiplication from the right. It counts in halves, to know which way to round.
  var halves = 0
  for _, digit in reverse fraction.bytes { halves = (Int(digit - '0') * 2 * scale + halves) / 10 }

  magnitude = "0{whole}".parse_digits(10)?.checked_mul(scale)?.checked_add((halves + 1) / 2)
    else fail too_large(text)
  if text.starts_with("-") { -magnitude } else { magnitude }
}

fn too_large(text: Str) -> BadCell { BadCell { reason: "'{text}' is too large" } }
