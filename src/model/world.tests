// A small job for the command, which the tests in model.tests generate.

// With so few of each thing, lines often overlap. The numbers go from one digit to two.
pub type Number = Int where 8 <= it <= 11
pub type Quantity = Int where 0 <= it <= 5
pub type Quarters = Int where -1 <= it <= 3
pub type Face = top | bottom
pub type Variant = v1 | v2

pub table Prefix | text: Str {
  resistor       | "R"
  network        | "RN"
}

pub table Part | text: Str {
  a            | "10k"
  b            | "22k"
  omitted      | "DNP"
}

// A tick is a tenth of a mil, which can be written exactly in every unit.
pub table Length | ticks: Int {
  zero           | 0
  inch           | 10_000
  far            | 30_007
  just_below     | -1
  far_below      | -23_456
}

// A tick is `per_tick` of these units, with the decimal point moved left by `places`.
pub table Scale | units: Str | per_tick: Int | places: Int {
  inches        | "in"       | 1             | 4
  mils          | "mil"      | 1             | 1
  micrometers   | "um"       | 254           | 2
  millimeters   | "mm"       | 254           | 5
  centimeters   | "cm"       | 254           | 6
}

pub table Angle  | text: Str | tenths: Int {
  upright        | "0"       | 0
  quarter        | "90"      | 900
  half           | "180.0"   | 1800
  three_quarters | "270"     | 2700
  backward       | "-90"     | 2700
  slanted        | "405.5"   | 455
}

pub data Name { prefix: Prefix, number: Number }

// Stands for shorthand such as "R8-R10 RN9", or if it's terse, "r8-10;RN9".
pub data Group { prefix: Prefix, one_end: Number, other_end: Number, extra: Name?, is_terse: Bool }

// The heading of the column that marks omissions, and what's written under it.
pub table MarkHeading | if_omitted: Str | if_fitted: Str {
  dnp                 | "yes"           | ""
  dnf                 | "yes"           | ""
  dni                 | "yes"           | ""
  omit                | "yes"           | ""
  fitted              | "Not Fitted"    | "Fitted"
  populate            | "no"            | "yes"
}

pub type SideHeading = side | layer | tb

// What a line of the parts list or of the variants file says. One that's marked is omitted by that
// column.
pub data Entry { part: Part, group: Group, is_marked: Bool }

// A line with no `quantity` gives the right one.
pub data Listed { entry: Entry, quantity: Quantity? }
pub data Changed { variant: Variant, entry: Entry }
pub data Pose { x: Length, y: Length, angle: Angle, face: Face }
pub data Placed { name: Name, pose: Pose, scale: Scale, is_marked: Bool }
pub data Board { x: Length, y: Length, quarters: Quarters, face: Face, scale: Scale }

// These are sums of lengths, or a tick less, so that spots often land on an edge or just past it.
pub table Span | ticks: Int {
  under_inch   | 9_999
  inch         | 10_000
  two_inches   | 20_000
  far          | 30_007
  widest       | 60_014
}

pub table Turnover | text: Str {
  sideways         | "left-right"
  forward          | "front-back"
}

pub data Outline { width: Span, height: Span, scale: Scale, turnover: Turnover? }

// What comes before the X or the Y in a placement file's heading.
pub table Lead | text: Str {
  nothing      | ""
  pos          | "Pos"
  mid          | "MID "
  center       | "center-"
}

// A plain heading with a decoy has a design tool's beside it, over cells that aren't numbers.
pub data AxisHeading { lead: Lead, names_unit: Bool, has_decoy: Bool }

// Where the placement file's units come from. With `both`, --units isn't needed.
pub type UnitsSource = column | option | headings | both(Scale)

// Every row is in `scale`, unless there's a units column and neither heading names a unit.
pub data Export { x: AxisHeading, y: AxisHeading, units: UnitsSource, scale: Scale }

pub data World {
  listed: List<Listed>,
  placed: List<Placed>,
  changes: List<Changed>,
  boards: List<Board>,
  outline: Outline?,
  mark_heading: MarkHeading,
  side_heading: SideHeading,
  export: Export,
}

// In the order of a list.
pub fn all_names() -> List<Name> {
  Prefix.all.flat_map(prefix => [8, 9, 10, 11].map(number => Name { prefix, number }))
}

pub fn Name.text(self) -> Text { "{@prefix.text}{@number}" }

pub fn Group.has(self, name: Name) -> Bool {
  is_between = @one_end <= name.number <= @other_end or @other_end <= name.number <= @one_end
  (name.prefix == @prefix and is_between) or @extra == name
}

pub fn Group.names(self) -> List<Name> { all_names().filter(name => @has(name)) }

pub fn Listed.written_quantity(self) -> Int { @quantity else @entry.group.names().size }

pub fn Export.heading(self, it: AxisHeading, axis: Str) -> Text {
  name = "{it.lead.text}{axis}"
  if it.names_unit or @units is :headings { "{name}({@scale.units})" } else { name }
}

pub fn Export.decoys(self) -> List<Text> {
  var decoys = List<Text>()
  for (it, axis) in [(@x, "X"), (@y, "Y")] {
    if it.has_decoy and @heading(it, axis) == axis { decoys.push("Pos{axis} (mm)") }
  }

  decoys
}

// Writes `number` with its decimal point moved left by `places`, and no needless zeros.
pub fn decimal_text(number: Int, places: Int) -> Text {
  var fraction = (number.abs() % 10.pow(places)).zero_pad(places)
  while fraction.ends_with("0") { _ = fraction.pop() }
  whole = "{if number < 0 { "-" } else { "" }}{number.abs() / 10.pow(places)}"
  if fraction.is_empty() { whole } else { "{whole}.{fraction}" }
}

pub fn Scale.point(self, x: Int, y: Int) -> Text {
  "{decimal_text(x * @per_tick, @places)},{decimal_text(y * @per_tick, @places)}"
}
