test "the same length is equal in every unit" {
  (text, unit) = each(("25.4", "mm"), ("2.54", "CM"), ("25400", "um"), ("1000", "mil"), ("1", "in"))
  expect parse_coordinate(text, parse_unit(unit)) == 25.4
}

test "a number may have a sign, and digits on either side of its point" {
  expect parse_coordinate(each("0.5", ".5", "+0.50", "00.5"), :millimeter) == 0.5
  expect parse_coordinate(each("-5", "-5.", "-5.0"), :millimeter) == -5
  expect parse_coordinate("-0", :millimeter) == 0
}

test "a length is rounded once, to the nearest nanometer" {
  expect parse_coordinate("12.699999999999999289457264239899814", :millimeter) == 12.7
  expect parse_coordinate("0.0000005", :millimeter) == 0.000001
  expect parse_coordinate("-0.0000005", :millimeter) == -0.000001
  expect parse_coordinate("0.00000049999999999999999999", :millimeter) == 0
  expect parse_coordinate("0.0000001", :inch) == 0.000003
}

test "a length agrees with plain multiplication" (billionths: u32, whole: u16, unit: Unit) {
  fraction = Int(billionths) % 1_000_000_000
  exact = i128(Int(whole) * 1_000_000_000 + fraction) * unit.nanometers
  nearest = Int((exact + 500_000_000) / 1_000_000_000)
  expect parse_coordinate("{whole}.{fraction.zero_pad(9)}", unit).units == nearest
  expect parse_coordinate("-{whole}.{fraction.zero_pad(9)}", unit).units == -nearest
}

test "what isn't a plain decimal number is refused" {
  text = each("", ".", "-", "1,5", "1e3", "1.2.3", "-+1", "12mm", "NaN")
  expect parse_coordinate(text, :inch) fails BadCell { .. }
  expect parse_rotation(text) fails BadCell { .. }
  expect parse_unit(each("", "m", "px")) fails BadCell { .. }
}

test "a length that's too large to add is refused" {
  expect parse_coordinate("1000000000000", :millimeter) == 1_000_000_000_000
  text = each("1000000000000.000001", "-9223372036854.775808", "99999999999999999999")
  expect parse_coordinate(text, :millimeter) fails BadCell { .. }
}

test "a rotation is brought between 0 and 360" {
  expect parse_rotation(each("270", "-90", "630.0")) == 270
  expect parse_rotation(each("0", "360", "-360", "359.9999")) == 0
  expect parse_rotation("-22.5") == 337.5
}

test "each spelling means its own unit" {
  expect parse_unit(each("um", "µm", "μm")) == :micrometer
  expect parse_unit(each("mil", "mils", "Thou")) == :mil
  expect parse_unit(each("in", "inch", "INCHES")) == :inch
}
