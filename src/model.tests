// Compares the whole command with a slow model of the spec, on small generated boards. The model
// calls none of the program's code.
import server/scenarios { read_file, run_command, write_file }
import ./main

// With so few of each thing, lines often overlap.
type Number = Int where 1 <= it <= 4
type Quarters = Int where 0 <= it <= 3

table Part | text: Str {
  a        | "10k"
  b        | "22k"
  omitted  | "DNP"
}

table Scale | units: Str | per_inch: Int {
  inches    | "in"       | 1
  mils      | "mil"      | 1000
}

// Stands for the shorthand "R1-R3 R2", as from 1 and 3, and 2.
data Group { one_end: Number, other_end: Number, extra: Number? }
data Listed { part: Part, group: Group, quantity: Number }
data Changed { is_in_first: Bool, part: Part, group: Group }

// Coordinates are in whole inches.
data Pose { x: Quarters, y: Quarters, quarters: Quarters }
data Placed { number: Number, pose: Pose, scale: Scale }

data World {
  listed: List<Listed>,
  placed: List<Placed>,
  changes: List<Changed>,
  boards: List<Pose>,
}

fn Group.text(self) -> Text {
  range = "R{min(@one_end, @other_end)}-R{max(@one_end, @other_end)}"
  if @extra is some(number) { "{range} R{number}" } else { range }
}

fn Group.has(self, number: Int) -> Bool {
  @one_end <= number <= @other_end or @other_end <= number <= @one_end or @extra == number
}

fn Pose.text(self, scale: Scale) -> Text {
  "{@x * scale.per_inch},{@y * scale.per_inch},{scale.units},{@quarters * 90}"
}

fn World.write_files(self) {
  listed = @listed.map(it => "{it.part.text},{it.quantity},{it.group.text()}\n")
  write_file("parts", "part,quantity,positions\n" + listed.join(""))
  placed = @placed.map(it => "R{it.number},{it.pose.text(it.scale)}\n")
  write_file("placements", "position,x,y,units,rotation\n" + placed.join(""))
  changes = @changes.map(
    it => "{if it.is_in_first { "v1" } else { "v2" }},{it.group.text()},{it.part.text}\n"
  )
  write_file("variants", "variant,positions,part\nv1,,\nv2,,\n" + changes.join(""))
  var panel = "board,x,y,units,rotation\n"
  for at, board in @boards { panel.add("{at},{board.text(:inches)}\n") }
  write_file("panel", panel)
}

fn World.claims(self, is_first: Bool, number: Int) -> Set<Part> {
  own = @changes.filter(it => it.is_in_first == is_first and it.group.has(number))
  if own.is_empty() {
    Set.of(@listed.filter(it => it.group.has(number)).map(it => it.part))
  } else {
    Set.of(own.map(it => it.part))
  }
}

fn millimeters(inches: Int) -> Text { "{F64(inches * 254) / 10.0}" }

fn World.expected_list(self, is_first: Bool) -> Text? {
  if [1, 2, 3, 4].any(number => @claims(is_first, number).size > 1) { return none }

  var list = "board,position,check,part,x_mm,y_mm,rotation,side\n"
  for at, board in @boards {
    for number in 1..=4 {
      poses = Set.of(@placed.filter(it => it.number == number).map(it => it.pose))
      ([part], [pose]) = (@claims(is_first, number).keys(), poses.keys()) else continue
      var x: Int = pose.x, y: Int = pose.y
      for _ in 0..board.quarters { (x, y) = (-y, x) }
      check = if part is :omitted { "empty," } else { "present,{part.text}" }
      place = "{millimeters(board.x + x)},{millimeters(board.y + y)}"
      list.add("{at},R{number},{check},{place},{(pose.quarters + board.quarters) % 4 * 90},top\n")
    }
  }

  list
}

// Each disagreement about quantities and missing positions, up to its detail.
fn World.expected_gaps(self) -> Set<Text> {
  var gaps = Set<Text>()
  for at, it in @listed {
    numbers = [1, 2, 3, 4].filter(number => it.group.has(number))
    if numbers.size != it.quantity { gaps.add(",wrong_quantity,,parts,{at + 2}") }
    for number in numbers {
      if @placed.all(other => other.number != number) {
        gaps.add(",not_placed,R{number},parts,{at + 2}")
      }
    }
  }

  for at, it in @placed {
    if not @listed.any(other => other.group.has(it.number)) {
      gaps.add(",not_in_parts,R{it.number},placements,{at + 2}")
    }
  }

  gaps
}

fn World.compare_with_command(self) {
  @write_files()
  result = run_command("parts placements --variants variants --panel panel --out out")
  report = read_file("out/disagreements.csv") else panic("there's always a report")
  rows = report.lines()[1..].map(row => Text(row.cut_last(',').0))
  gaps = rows.filter(row => row.starts_with(",wrong_quantity,") or row.starts_with(",not_"))
  expect Set.of(gaps) == @expected_gaps()

  var expected_code = if rows.is_empty() { 0 } else { 1 }
  for (name, is_first) in [("v1", true), ("v2", false)] {
    expected = @expected_list(is_first)
    expect read_file("out/{name}.inspection.csv") == expected
    expect rows.any(row => row.starts_with("{name},blocked,")) == (expected is none)
    if expected is some(list) {
      // A position that's wanted but not checked is always in the report.
      for number in 1..=4 {
        if @claims(is_first, number).is_empty() { continue }
        expect list.contains(",R{number},") or report.contains(",R{number},")
      }
    } else {
      expected_code = 3
    }
  }

  expect result.exit_code == expected_code
}

// Each file needs a row. Long lists are cut short, or nearly every variant would be blocked.
test "the command agrees with a model of the spec" (
  listed: (Listed, Listed?, Listed?),
  placed: (Placed, List<Placed>),
  changes: (Changed?, Changed?, Changed?),
  boards: (Pose, List<Pose>),
) with scenarios {
  world = World {
    listed: [listed.0] + [listed.1, listed.2].filter_map(it => it),
    placed: [placed.0] + placed.1.first_items(5),
    changes: [changes.0, changes.1, changes.2].filter_map(it => it),
    boards: Set.of([boards.0] + boards.1.first_items(3)).keys(),
  }

  scenarios.run(main.main, autostart: false, () => world.compare_with_command())
}
