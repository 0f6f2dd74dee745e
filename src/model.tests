// Compares the whole command with a slow model of the spec, on small generated boards. The model
// calls none of the program's code.
import server/scenarios { CommandResult, read_file, run_command }
import ./main
import ./model/inputs
import ./model/world {
  Angle, Board, Changed, Entry, Export, Face, Group, Length, Listed, MarkHeading, Name, Outline,
  Part, Placed, Pose, Prefix, Scale, SideHeading, Variant, World, all_names, decimal_text,
}

fn Entry.wanted(self) -> Part {
  if @is_marked { :omitted } else { @part }
}

// What a check can tell of a pose, however its angle was written.
fn Pose.meaning(self) -> (Length, Length, Int, Face) { (@x, @y, @angle.tenths, @face) }

fn Pose.place(self) -> (Length, Length, Face) { (@x, @y, @face) }

// The decoys are the only columns of any file that aren't read.
fn Export.notice(self) -> Text {
  if @decoys().is_empty() { return "" }

  "boardcheck: placements: ignored columns: '{@decoys().join("', '")}'\n"
}

// One line's claim on a position.
data Claim { line: Int, part: Part }

fn World.listed_claims(self, name: Name) -> List<Claim> {
  var claims = List<Claim>()
  for at, it in @listed {
    if it.entry.group.has(name) { claims.push(Claim { line: at + 2, part: it.entry.wanted() }) }
  }

  claims
}

// The variants file declares both variants before its first change.
fn World.own_claims(self, variant: Variant, name: Name) -> List<Claim> {
  var claims = List<Claim>()
  for at, it in @changes {
    if it.variant == variant and it.entry.group.has(name) {
      claims.push(Claim { line: at + 4, part: it.entry.wanted() })
    }
  }

  claims
}

fn World.claims(self, variant: Variant, name: Name) -> Set<Part> {
  own = @own_claims(variant, name)
  Set.of((if own.is_empty() { @listed_claims(name) } else { own }).map(it => it.part))
}

fn World.is_blocked(self, variant: Variant) -> Bool {
  all_names().any(name => @claims(variant, name).size > 1)
}

// A position can be checked if it has one part or omission, and one pose.
fn World.check(self, variant: Variant, name: Name) -> (Part, Pose)? {
  [part] = @claims(variant, name).keys() else return none
  poses = @placed.filter(it => it.name == name).map(it => it.pose)
  if Set.of(poses.map(it => it.meaning())).size == 1 { (part, poses[0]) } else { none }
}

// The first position that's checked as present where this one would be checked as empty.
fn World.filler(self, variant: Variant, name: Name) -> Name? {
  (:omitted, pose) = try @check(variant, name) else return none
  all_names().first_where(other => {
    (part, other_pose) = @check(variant, other) else return false
    part is not :omitted and other_pose.place() == pose.place()
  })
}

// Where a pose is on the panel, in ticks and tenths of a degree. It may have whole turns to spare.
data Landing { x: Int, y: Int, tenths: Int, face: Face }

fn Board.landing(self, pose: Pose) -> Landing {
  var x = pose.x.ticks, y = pose.y.ticks, tenths = pose.angle.tenths, face = pose.face
  if @face is :bottom {
    x = -x
    tenths = 1800 - tenths
    face = if face is :top { :bottom } else { :top }
  }

  for _ in 0..@quarters + 4 { (x, y, tenths) = (-y, x, tenths + 900) }

  Landing { x: @x.ticks + x, y: @y.ticks + y, tenths, face }
}

fn Landing.cells(self) -> Text {
  "{Scale.millimeters.point(@x, @y)},{decimal_text(@tenths.floor_mod(3600), 1)},{@face.name}"
}

fn World.as_camera_sees(self, it: Landing) -> Landing {
  if it.face is :top { return it }

  Outline { width, height, turnover: some(turnover), .. } = @outline else return it
  match turnover {
    :sideways => Landing { ..it, x: width.ticks - it.x, tenths: 1800 - it.tenths }
    :forward => Landing { ..it, y: height.ticks - it.y, tenths: -it.tenths }
  }
}

// `face` is none for the single list.
fn World.expected_list(self, variant: Variant, face: Face?) -> Text? {
  if @is_blocked(variant) { return none }

  var list = "board,position,check,part,x_mm,y_mm,rotation,side\n"
  for at, board in @boards {
    for name in all_names() {
      (part, pose) = @check(variant, name) else continue
      if @filler(variant, name) is not none { continue }
      landing = board.landing(pose)
      if face is some(only) and only != landing.face { continue }
      check = if part is :omitted { "empty," } else { "present,{part.text}" }
      list.add("{at},{name.text()},{check},{@as_camera_sees(landing).cells()}\n")
    }
  }

  list
}

fn Claim.against(self, first: Claim) -> Text {
  "{@line},{@part.text} here and {first.part.text} on line {first.line}"
}

fn World.is_placed(self, name: Name) -> Bool { @placed.any(it => it.name == name) }

fn World.parts_rows(self) -> List<Text> {
  var rows = List<Text>()
  for at, it in @listed {
    count = it.entry.group.names().size
    if count == it.written_quantity() { continue }
    counted = if count == 1 { "1 distinct position" } else { "{count} distinct positions" }
    detail = "{it.entry.wanted().text} has a quantity of {it.written_quantity()} but {counted}"
    rows.push(",wrong_quantity,,parts,{at + 2},{detail}")
  }

  for name in all_names() {
    claims = @listed_claims(name)
    for at, it in claims {
      if not @is_placed(name) {
        rows.push(",not_placed,{name.text()},parts,{it.line},{it.part.text} has no placement")
      }

      problem = if it.part == claims[0].part { "listed_twice" } else { "conflicting_parts" }
      if at > 0 {
        rows.push(",{problem},{name.text()},parts,{it.against(claims[0])}")
      }
    }
  }

  rows
}

fn World.is_outside(self, it: Landing) -> Bool {
  outline = @outline else return false
  min(it.x, it.y) < 0 or it.x > outline.width.ticks or it.y > outline.height.ticks
}

fn World.placement_rows(self) -> List<Text> {
  var rows = List<Text>()
  for at, it in @placed {
    source = "{it.name.text()},placements,{at + 2}"
    if @listed_claims(it.name).is_empty() {
      rows.push(",not_in_parts,{source},no parts line names it")
    }

    if it.is_marked and @listed_claims(it.name).any(listed => listed.part is not :omitted) {
      rows.push(",omitted_in_placements,{source},the parts list gives it a part")
    }

    if @boards.find_where(board => @is_outside(board.landing(it.pose))) is some(first) {
      rows.push(",off_panel,{source},it lands outside the panel on board {first}")
    }

    if @placed[..at].find_where(other => other.name == it.name) is some(first) {
      if @placed[first].pose.meaning() == it.pose.meaning() {
        rows.push(",placed_twice,{source},line {first + 2} places it the same way")
      } else {
        rows.push(",conflicting_placements,{source},line {first + 2} places it differently")
      }
    }

    if @placed[..at].find_where(other => other.pose.place() == it.pose.place()) is some(first) {
      other = @placed[first].name
      if other != it.name {
        rows.push(",shared_spot,{source},{other.text()} is at the same spot on line {first + 2}")
      }
    }
  }

  rows
}

fn World.variant_rows(self, variant: Variant) -> List<Text> {
  var rows = List<Text>()
  for name in all_names() {
    if not @is_blocked(variant) and @filler(variant, name) is some(filler) {
      at = @placed.find_where(it => it.name == name) else panic("it has a pose")
      rows.push(",spot_filled,{name.text()},placements,{at + 2},{filler.text()} fills the spot")
    }

    (own, listed) = (@own_claims(variant, name), @listed_claims(name))
    (file, claims) = if own.is_empty() { ("parts", listed) } else { ("variants", own) }
    for it in claims {
      source = "{name.text()},{file}"
      if it.part != claims[0].part { rows.push(",blocked,{source},{it.against(claims[0])}") }

      // The parts list's own rows cover a position that it names.
      if not listed.is_empty() { continue }
      rows.push(",not_in_parts,{source},{it.line},no parts line names it")
      if not @is_placed(name) {
        rows.push(",not_placed,{source},{it.line},{it.part.text} has no placement")
      }
    }
  }

  rows.map(row => "{variant.name}{row}")
}

fn World.compare_with_command(self) {
  inputs.write_files(self)
  result = run_command(inputs.arguments(self))

  faces: List<Face?> = if @outline?.turnover is none { [none] } else { [:top, :bottom] }
  var rows = @parts_rows() + @placement_rows(), summary = "", is_blocked = false
  for variant in Variant.all {
    rows.append(@variant_rows(variant))
    for face in faces {
      words: List<Str> = if face is some(side) { [variant.name, side.name] } else { [variant.name] }
      saved = read_file("out/{words.join(".")}.inspection.csv")
      expect saved == @expected_list(variant, face)
      list = saved else continue
      checks = (list.count("\n") - 1).with_noun("check", "checks")
      summary.add("{words.join(" ")}: {checks} on {@boards.size.with_noun("board", "boards")}\n")
    }

    expected = @expected_list(variant, none)
    expect rows.any(row => row.starts_with("{variant.name},blocked,")) == (expected is none)
    if expected is some(list) {
      @expect_nothing_missing(variant, list, rows)
    } else {
      summary.add("{variant.name}: blocked\n")
      is_blocked = true
    }
  }

  report = read_file("out/disagreements.csv") else panic("there's always a report")
  expect report.lines()[1..].map(row => Text(row)).sorted() == rows.sorted()
  expect result == CommandResult {
    exit_code: if is_blocked { 3 } else if rows.is_empty() { 0 } else { 1 },
    stdout: summary + rows.size.with_noun("disagreement", "disagreements") + "\n",
    stderr: @export.notice(),
  }
}

// A position that's wanted but not checked has a row that says why, for the whole board or for this
// variant.
fn World.expect_nothing_missing(self, variant: Variant, list: Str, rows: [Text]) {
  for name in all_names() {
    if @claims(variant, name).is_empty() or list.contains(",{name.text()},") { continue }
    reason = if @filler(variant, name) is not none {
      "spot_filled"
    } else if @is_placed(name) {
      "conflicting_placements"
    } else {
      "not_placed"
    }

    cells = ",{reason},{name.text()},"
    expect rows.any(row => row.starts_with(cells) or row.starts_with("{variant.name}{cells}"))
  }
}

// Two boards with the same origin, turn and face would be refused.
fn apart(boards: [Board]) -> List<Board> {
  var places = Set<(Length, Length, Int, Face)>(), kept = List<Board>()
  for it in boards {
    if places.add((it.x, it.y, (it.quarters + 4) % 4, it.face)) { kept.push(it) }
  }

  kept
}

// Each file needs a row. Long lists are cut short, or nearly every variant would be blocked.
test "the command agrees with a model of the spec" (
  listed: (Listed, Listed?, Listed?),
  placed: (Placed, List<Placed>),
  changes: (Changed?, Changed?, Changed?),
  boards: (Board, List<Board>),
  outline: Outline?,
  mark_heading: MarkHeading,
  side_heading: SideHeading,
  export: Export,
) with scenarios {
  world = World {
    listed: [listed.0] + [listed.1, listed.2].filter_map(it => it),
    placed: [placed.0] + placed.1.first_items(9),
    changes: [changes.0, changes.1, changes.2].filter_map(it => it),
    boards: apart([boards.0] + boards.1.first_items(3)),
    outline,
    mark_heading,
    side_heading,
    export,
  }

  scenarios.run(main.main, autostart: false, () => world.compare_with_command())
}

// Files that are drawn freely hardly ever agree. These do, until one line is added or changed.
test "the command agrees with the model on files that are right, or nearly" (
  resistors: (Part, Bool),
  networks: (Part, Bool),
  poses: [(Angle, Face, Scale); 8],
  slip: Slip,
  change: Changed,
  boards: (Board, Board),
  outline: Outline?,
  mark_heading: MarkHeading,
  side_heading: SideHeading,
  export: Export,
) with scenarios {
  var world = World {
    listed: [],
    placed: [],
    changes: [change],
    boards: apart([boards.0, boards.1]),
    outline,
    mark_heading,
    side_heading,
    export,
  }

  for (prefix, (part, is_marked)) in [(Prefix.resistor, resistors), (Prefix.network, networks)] {
    group = Group { prefix, one_end: 8, other_end: 11, extra: none, is_terse: false }
    world.listed.push(Listed { entry: Entry { part, group, is_marked }, quantity: none })
  }

  for at, name in all_names() {
    (angle, face, scale) = poses[at]
    pose = Pose { x: Length.all[at % 5], y: Length.all[4 - at / 5], angle, face }
    world.placed.push(Placed { name, pose, scale, is_marked: false })
  }

  match slip {
    :nothing => {}
    :listed(it) => world.listed.push(it)
    :placed(it) => world.placed.push(it)
    :placed_again(at, scale) => world.placed.push(Placed { ..world.placed[at], scale })
    :marked(at) => world.placed[at].is_marked = true
    :changed(it) => world.changes.push(it)
  }

  scenarios.run(main.main, autostart: false, () => world.compare_with_command())
}

type NameIndex = Int where 0 <= it < 8

type Slip =
  | nothing
  | listed(Listed)
  | placed(Placed)
  | placed_again(NameIndex, Scale)
  | marked(NameIndex)
  | changed(Changed)

data Footprint { name: Name, is_right: Bool, is_up: Bool, angle: Angle, face: Face, scale: Scale }

// The board has only four spots on each side, so they are often shared.
test "the command agrees with the model where footprints share spots" (
  parts: [Part; 8],
  footprints: [Footprint; 8],
  again: NameIndex,
  changes: (Changed?, Changed?),
  boards: (Board, Board),
  outline: Outline?,
  export: Export,
) with scenarios {
  var world = World {
    listed: [],
    placed: [],
    changes: [changes.0, changes.1].filter_map(it => it),
    boards: apart([boards.0, boards.1]),
    outline,
    mark_heading: :dnp,
    side_heading: :side,
    export,
  }

  for at, name in all_names() {
    Name { prefix, number } = name
    group = Group { prefix, one_end: number, other_end: number, extra: none, is_terse: false }
    entry = Entry { part: parts[at], group, is_marked: false }
    world.listed.push(Listed { entry, quantity: none })
  }

  for it in footprints {
    x: Length = if it.is_right { :inch } else { :zero }
    y: Length = if it.is_up { :inch } else { :zero }
    pose = Pose { x, y, angle: it.angle, face: it.face }
    world.placed.push(Placed { name: it.name, pose, scale: it.scale, is_marked: false })
  }

  world.placed.push(world.placed[again])
  scenarios.run(main.main, autostart: false, () => world.compare_with_command())
}
