// The model itself: what the command should make of a world, worked out slowly from the rules. It
// calls none of the program's code.
import server/scenarios { CommandResult }
import ./world {
  Board, Entry, Export, Face, Length, Name, Outline, Part, Pose, Scale, Variant, World, all_names,
  decimal_text,
}

// What each position should have.

fn Entry.wanted(self) -> Part {
  if @is_marked { :omitted } else { @part }
}

// One line's claim on a position.
data Claim { line: Int, part: Part }

fn World.listed_claims(self, name: Name) -> List<Claim> {
  var claims = List<Claim>()
  for at, it in @listed {
    if it.entry.group.has(name) { claims.push(Claim { line: at + 2, part: it.entry.wanted() }) }
  }

  claims
}

// The variants file declares both variants before its first change.
fn World.own_claims(self, variant: Variant, name: Name) -> List<Claim> {
  var claims = List<Claim>()
  for at, it in @changes {
    if it.variant == variant and it.entry.group.has(name) {
      claims.push(Claim { line: at + 4, part: it.entry.wanted() })
    }
  }

  claims
}

fn World.claims(self, variant: Variant, name: Name) -> Set<Part> {
  own = @own_claims(variant, name)
  Set.of((if own.is_empty() { @listed_claims(name) } else { own }).map(it => it.part))
}

fn World.is_blocked(self, variant: Variant) -> Bool {
  all_names().any(name => @claims(variant, name).size > 1)
}

fn World.is_placed(self, name: Name) -> Bool { @placed.any(it => it.name == name) }

// What a check can tell of a pose, however its angle was written.
fn Pose.meaning(self) -> (Length, Length, Int, Face) { (@x, @y, @angle.tenths, @face) }

fn Pose.place(self) -> (Length, Length, Face) { (@x, @y, @face) }

// A position can be checked if it has one part or omission, and one pose.
fn World.check(self, variant: Variant, name: Name) -> (Part, Pose)? {
  [part] = @claims(variant, name).keys() else return none
  poses = @placed.filter(it => it.name == name).map(it => it.pose)
  if Set.of(poses.map(it => it.meaning())).size == 1 { (part, poses[0]) } else { none }
}

// The first position that's checked as present where this one would be checked as empty.
fn World.filler(self, variant: Variant, name: Name) -> Name? {
  (:omitted, pose) = try @check(variant, name) else return none
  all_names().first_where(other => {
    (part, other_pose) = @check(variant, other) else return false
    part is not :omitted and other_pose.place() == pose.place()
  })
}

// The problem that the report has to give if a list lacks this position, or none if nothing asks
// for it.
pub fn reason_for_absence(world: World, variant: Variant, name: Name) -> Text? {
  if world.claims(variant, name).is_empty() { return none }
  if world.filler(variant, name) is not none { return "spot_filled" }

  if world.is_placed(name) { "conflicting_placements" } else { "not_placed" }
}

// The lists.

// Where a pose is on the panel, in ticks and tenths of a degree. It may have whole turns to spare.
data Landing { x: Int, y: Int, tenths: Int, face: Face }

fn Board.landing(self, pose: Pose) -> Landing {
  var x = pose.x.ticks, y = pose.y.ticks, tenths = pose.angle.tenths, face = pose.face
  if @face is :bottom {
    x = -x
    tenths = 1800 - tenths
    face = if face is :top { :bottom } else { :top }
  }

  for _ in 0..@quarters + 4 { (x, y, tenths) = (-y, x, tenths + 900) }

  Landing { x: @x.ticks + x, y: @y.ticks + y, tenths, face }
}

fn World.as_camera_sees(self, it: Landing) -> Landing {
  if it.face is :top { return it }

  Outline { width, height, turnover: some(turnover), .. } = @outline else return it
  match turnover {
    :sideways => Landing { ..it, x: width.ticks - it.x, tenths: 1800 - it.tenths }
    :forward => Landing { ..it, y: height.ticks - it.y, tenths: -it.tenths }
  }
}

fn Landing.cells(self) -> Text {
  "{Scale.millimeters.point(@x, @y)},{decimal_text(@tenths.floor_mod(3600), 1)},{@face.name}"
}

// A variant gets a list for each of these.
pub fn faces(world: World) -> List<Face?> {
  if world.outline?.turnover is none { [none] } else { [:top, :bottom] }
}

// `face` is none for the single list.
pub fn inspection_list(world: World, variant: Variant, face: Face?) -> Text? {
  if world.is_blocked(variant) { return none }

  var list = "board,position,check,part,x_mm,y_mm,rotation,side\n"
  for at, board in world.boards {
    for name in all_names() {
      (part, pose) = world.check(variant, name) else continue
      if world.filler(variant, name) is not none { continue }
      landing = board.landing(pose)
      if face is some(only) and only != landing.face { continue }
      check = if part is :omitted { "empty," } else { "present,{part.text}" }
      list.add("{at},{name.text()},{check},{world.as_camera_sees(landing).cells()}\n")
    }
  }

  list
}

// The report.

// The rows below its headings, in no special order.
pub fn report(world: World) -> List<Text> {
  world.parts_rows() + world.placement_rows() + Variant.all.flat_map(it => world.variant_rows(it))
}

fn Claim.against(self, first: Claim) -> Text {
  "{@line},{@part.text} here and {first.part.text} on line {first.line}"
}

fn World.parts_rows(self) -> List<Text> {
  var rows = List<Text>()
  for at, it in @listed {
    count = it.entry.group.names().size
    if count == it.written_quantity() { continue }
    counted = if count == 1 { "1 distinct position" } else { "{count} distinct positions" }
    detail = "{it.entry.wanted().text} has a quantity of {it.written_quantity()} but {counted}"
    rows.push(",wrong_quantity,,parts,{at + 2},{detail}")
  }

  for name in all_names() {
    claims = @listed_claims(name)
    for at, it in claims {
      if not @is_placed(name) {
        rows.push(",not_placed,{name.text()},parts,{it.line},{it.part.text} has no placement")
      }

      problem = if it.part == claims[0].part { "listed_twice" } else { "conflicting_parts" }
      if at > 0 {
        rows.push(",{problem},{name.text()},parts,{it.against(claims[0])}")
      }
    }
  }

  rows
}

fn World.is_outside(self, it: Landing) -> Bool {
  outline = @outline else return false
  min(it.x, it.y) < 0 or it.x > outline.width.ticks or it.y > outline.height.ticks
}

fn World.placement_rows(self) -> List<Text> {
  var rows = List<Text>()
  for at, it in @placed {
    source = "{it.name.text()},placements,{at + 2}"
    if @listed_claims(it.name).is_empty() {
      rows.push(",not_in_parts,{source},no parts line names it")
    }

    if it.is_marked and @listed_claims(it.name).any(listed => listed.part is not :omitted) {
      rows.push(",omitted_in_placements,{source},the parts list gives it a part")
    }

    if @boards.find_where(board => @is_outside(board.landing(it.pose))) is some(first) {
      rows.push(",off_panel,{source},it lands outside the panel on board {first}")
    }

    if @placed[..at].find_where(other => other.name == it.name) is some(first) {
      if @placed[first].pose.meaning() == it.pose.meaning() {
        rows.push(",placed_twice,{source},line {first + 2} places it the same way")
      } else {
        rows.push(",conflicting_placements,{source},line {first + 2} places it differently")
      }
    }

    if @placed[..at].find_where(other => other.pose.place() == it.pose.place()) is some(first) {
      other = @placed[first].name
      if other != it.name {
        rows.push(",shared_spot,{source},{other.text()} is at the same spot on line {first + 2}")
      }
    }
  }

  rows
}

fn World.variant_rows(self, variant: Variant) -> List<Text> {
  var rows = List<Text>()
  for name in all_names() {
    if not @is_blocked(variant) and @filler(variant, name) is some(filler) {
      at = @placed.find_where(it => it.name == name) else panic("it has a pose")
      rows.push(",spot_filled,{name.text()},placements,{at + 2},{filler.text()} fills the spot")
    }

    (own, listed) = (@own_claims(variant, name), @listed_claims(name))
    (file, claims) = if own.is_empty() { ("parts", listed) } else { ("variants", own) }
    for it in claims {
      source = "{name.text()},{file}"
      if it.part != claims[0].part { rows.push(",blocked,{source},{it.against(claims[0])}") }

      // The parts list's own rows cover a position that it names.
      if not listed.is_empty() { continue }
      rows.push(",not_in_parts,{source},{it.line},no parts line names it")
      if not @is_placed(name) {
        rows.push(",not_placed,{source},{it.line},{it.part.text} has no placement")
      }
    }
  }

  rows.map(row => "{variant.name}{row}")
}

// What the run prints, and its exit code.

pub fn command_result(world: World) -> CommandResult {
  rows = report(world)
  is_any_blocked = Variant.all.any(variant => world.is_blocked(variant))
  summary = Variant.all.map(variant => world.summary(variant)).join("")
  CommandResult {
    exit_code: if is_any_blocked { 3 } else if rows.is_empty() { 0 } else { 1 },
    stdout: summary + rows.size.with_noun("disagreement", "disagreements") + "\n",
    stderr: world.export.notice(),
  }
}

fn World.summary(self, variant: Variant) -> Text {
  var summary = ""
  for face in faces(self) {
    list = inspection_list(self, variant, face) else return "{variant.name}: blocked\n"
    side = if face is some(it) { " {it.name}" } else { "" }
    checks = (list.count("\n") - 1).with_noun("check", "checks")
    summary.add("{variant.name}{side}: {checks} on {@boards.size.with_noun("board", "boards")}\n")
  }

  summary
}

// The decoys are the only columns of any file that aren't read.
fn Export.notice(self) -> Text {
  if @decoys().is_empty() { return "" }

  "boardcheck: placements: ignored columns: '{@decoys().join("', '")}'\n"
}
