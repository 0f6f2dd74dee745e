// Compares the whole command with a slow model of the spec, on small generated boards. The model is
// in model/answers.tests.
import server/scenarios { read_file, run_command }
import ./command/scenes { with_no_files }
import ./model/answers
import ./model/inputs
import ./model/world {
  Angle, Board, Changed, Entry, Export, Face, Group, Length, Listed, MarkHeading, Name, Outline,
  Part, Placed, Pose, Prefix, Scale, SideHeading, Variant, World, all_names,
}

fn compare_with_command(world: World) {
  inputs.write_files(world)
  result = run_command(inputs.arguments(world))

  rows = answers.report(world)
  for variant in Variant.all {
    for face in answers.faces(world) {
      side = if face is some(it) { ".{it.name}" } else { "" }
      expect read_file("out/{variant.name}{side}.inspection.csv")
        == answers.inspection_list(world, variant, face)
    }

    expected = answers.inspection_list(world, variant, none)
    expect rows.any(row => row.starts_with("{variant.name},blocked,")) == (expected is none)
    if expected is some(list) { expect_nothing_missing(world, variant, list, rows) }
  }

  report = read_file("out/disagreements.csv") else panic("there's always a report")
  expect report.lines()[1..].map(row => Text(row)).sorted() == rows.sorted()
  expect result == answers.command_result(world)
}

// A position that's wanted but not checked has a row that says why, for the whole board or for this
// variant.
fn expect_nothing_missing(world: World, variant: Variant, list: Str, rows: [Text]) {
  for name in all_names() {
    if list.contains(",{name.text()},") { continue }
    reason = answers.reason_for_absence(world, variant, name) else continue
    cells = ",{reason},{name.text()},"
    expect rows.any(row => row.starts_with(cells) or row.starts_with("{variant.name}{cells}"))
  }
}

// Two boards with the same origin, turn and face would be refused.
fn apart(boards: [Board]) -> List<Board> {
  var places = Set<(Length, Length, Int, Face)>(), kept = List<Board>()
  for it in boards {
    if places.add((it.x, it.y, (it.quarters + 4) % 4, it.face)) { kept.push(it) }
  }

  kept
}

// Each file needs a row. Long lists are cut short, or nearly every variant would be blocked.
test "the command agrees with a model of the spec" (
  listed: (Listed, Listed?, Listed?),
  placed: (Placed, List<Placed>),
  changes: (Changed?, Changed?, Changed?),
  boards: (Board, List<Board>),
  outline: Outline?,
  mark_heading: MarkHeading,
  side_heading: SideHeading,
  export: Export,
) with scenarios {
  world = World {
    listed: [listed.0] + [listed.1, listed.2].filter_map(it => it),
    placed: [placed.0] + placed.1.first_items(9),
    changes: [changes.0, changes.1, changes.2].filter_map(it => it),
    boards: apart([boards.0] + boards.1.first_items(3)),
    outline,
    mark_heading,
    side_heading,
    export,
  }

  with_no_files(() => compare_with_command(world))
}

// Files that are drawn freely hardly ever agree. These do, until one line is added or changed.
test "the command agrees with the model on files that are right, or nearly" (
  resistors: (Part, Bool),
  networks: (Part, Bool),
  poses: [(Angle, Face, Scale); 8],
  slip: Slip,
  change: Changed,
  boards: (Board, Board),
  outline: Outline?,
  mark_heading: MarkHeading,
  side_heading: SideHeading,
  export: Export,
) with scenarios {
  var world = World {
    listed: [],
    placed: [],
    changes: [change],
    boards: apart([boards.0, boards.1]),
    outline,
    mark_heading,
    side_heading,
    export,
  }

  for (prefix, (part, is_marked)) in [(Prefix.resistor, resistors), (Prefix.network, networks)] {
    group = Group { prefix, one_end: 8, other_end: 11, extra: none, is_terse: false }
    world.listed.push(Listed { entry: Entry { part, group, is_marked }, quantity: none })
  }

  for at, name in all_names() {
    (angle, face, scale) = poses[at]
    pose = Pose { x: Length.all[at % 5], y: Length.all[4 - at / 5], angle, face }
    world.placed.push(Placed { name, pose, scale, is_marked: false })
  }

  match slip {
    :nothing => {}
    :listed(it) => world.listed.push(it)
    :placed(it) => world.placed.push(it)
    :placed_again(at, scale) => world.placed.push(Placed { ..world.placed[at], scale })
    :marked(at) => world.placed[at].is_marked = true
    :changed(it) => world.changes.push(it)
  }

  with_no_files(() => compare_with_command(world))
}

type NameIndex = Int where 0 <= it < 8

type Slip =
  | nothing
  | listed(Listed)
  | placed(Placed)
  | placed_again(NameIndex, Scale)
  | marked(NameIndex)
  | changed(Changed)

data Footprint { name: Name, is_right: Bool, is_up: Bool, angle: Angle, face: Face, scale: Scale }

// The board has only four spots on each side, so they are often shared.
test "the command agrees with the model where footprints share spots" (
  parts: [Part; 8],
  footprints: [Footprint; 8],
  again: NameIndex,
  changes: (Changed?, Changed?),
  boards: (Board, Board),
  outline: Outline?,
  export: Export,
) with scenarios {
  var world = World {
    listed: [],
    placed: [],
    changes: [changes.0, changes.1].filter_map(it => it),
    boards: apart([boards.0, boards.1]),
    outline,
    mark_heading: :dnp,
    side_heading: :side,
    export,
  }

  for at, name in all_names() {
    Name { prefix, number } = name
    group = Group { prefix, one_end: number, other_end: number, extra: none, is_terse: false }
    entry = Entry { part: parts[at], group, is_marked: false }
    world.listed.push(Listed { entry, quantity: none })
  }

  for it in footprints {
    x: Length = if it.is_right { :inch } else { :zero }
    y: Length = if it.is_up { :inch } else { :zero }
    pose = Pose { x, y, angle: it.angle, face: it.face }
    world.placed.push(Placed { name: it.name, pose, scale: it.scale, is_marked: false })
  }

  world.placed.push(world.placed[again])
  with_no_files(() => compare_with_command(world))
}
