// Lengths and angles. Neither is ever a float, so the same spot is the same in every unit.
part proofs/measures

import ./cells { BadCell, is_one_of }

// A length to the nanometer, of which an inch and a mil are both whole numbers.
pub type Millimeters = Decimal(6)

// A length from a file. The range only makes sure that two of them can be added.
pub type Coordinate = Millimeters where -1_000_000_000_000 <= it <= 1_000_000_000_000

pub type Degrees = Decimal(3)

// Counterclockwise, as seen from the top of the board.
pub type Rotation = Degrees where 0 <= it < 360

pub table Unit | nanometers: Int | spellings: Str {
  micrometer   | 1_000           | "um µm μm"
  millimeter   | 1_000_000       | "mm"
  centimeter   | 10_000_000      | "cm"
  mil          | 25_400          | "mil mils thou"
  inch         | 25_400_000      | "in inch inches"
}

pub fn parse_unit(text: Str) -> Unit {
  claim if succeeds { is_one_of(text, result.spellings) }

  Unit.all.first_where(unit => is_one_of(text, unit.spellings))
    else fail BadCell { reason: "'{text}' isn't one of the units mm, cm, um, mil and in" }
}

pub fn parse_coordinate(text: Str, unit: Unit) -> Coordinate {
  claim if succeeds { result.units == scaled(text, unit.nanometers) }

  Coordinate.of(Millimeters.units(parse_scaled(text, unit.nanometers))) else fail too_large(text)
}

// Any number of degrees is accepted, so -90 and 630 are both 270.
pub fn parse_rotation(text: Str) -> Rotation {
  claim if succeeds { is_angle(result, text) }

  rotation_of(Degrees.units(parse_scaled(text, 1000)))
}

// Adds or takes away whole turns.
pub fn rotation_of(angle: Degrees) -> Rotation { Degrees.units(angle.units.floor_mod(360_000)) }

// The two differ only by whole turns.
pub spec fn is_angle(rotation: Rotation, text: [u8]) -> Bool {
  (rotation.units - scaled(text, 1000)) % 360_000 == 0
}

// The whole number that's nearest to the exact product of a decimal number and `scale`.
pub spec fn scaled(text: [u8], scale: Int) -> Int {
  opaque
  unsigned = if text.first() is some('-' | '+') { text[1..] } else { text }
  (whole, after_point) = unsigned.cut('.')
  fraction = after_point else []
  denominator = 10.power(fraction.size)
  numerator = (value_of_digits(whole, 10) * denominator + value_of_digits(fraction, 10)) * scale
  nearest = (2 * numerator + denominator) / (2 * denominator)
  if text.first() == '-' { -nearest } else { nearest }
}

// Multiplies a decimal number by `scale`, and rounds to a whole number, with halves going away from
// zero. Design tools print any number of decimal places, so it works a digit at a time.
fn parse_scaled(text: Str, scale: Int) -> Int {
  proved require scale > 0
  claim if succeeds { result == scaled(text, scale) }

  unsigned = text.strip_prefix("-") else text.trim_prefix("+")
  (whole, after_point) = unsigned.cut('.')
  fraction = after_point else ""
  digits = "{whole}{fraction}"
  if digits.is_empty() or not digits.bytes.all(c => c.is_digit()) {
    fail BadCell { reason: "'{text}' isn't a number, such as -12.5" }
  }

  // This is long multiplication from the right. It counts in halves, to know which way to round.
  var halves = 0
  prove every c in fraction.bytes { '0' <= c <= '9' }
  for at, digit in reverse fraction.bytes {
    invariant halves == halves_in(fraction.bytes[at..], scale)

    proof one_more_digit(fraction.bytes[at..], scale)
    halves = (Int(digit - '0') * 2 * scale + halves) / 10
  }

  proof halves_round(
    value_of_digits(whole, 10),
    value_of_digits(fraction, 10),
    10.power(fraction.size),
    scale,
  )
  proof leading_digit("0".bytes + whole.bytes)

  magnitude = "0{whole}".parse_digits(10)?.checked_mul(scale)?.checked_add((halves + 1) / 2)
    else fail too_large(text)
  if text.starts_with("-") { -magnitude } else { magnitude }
}

fn too_large(text: Str) -> BadCell { BadCell { reason: "'{text}' is too large" } }
