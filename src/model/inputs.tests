// Writes a world out as the command's files and arguments.
import server/scenarios { write_file }
import ./world { Export, Group, Length, Outline, Placed, Scale, Variant, World }

// The arguments for a run on the files that `write_files` writes.
pub fn arguments(world: World) -> Text {
  options = world.size_options() + world.export.option()
  "parts placements --variants variants --panel panel --out out{options}"
}

// The dnp and side columns are left out when they'd say nothing.
pub fn write_files(world: World) {
  parts = world.listed.map(it => {
    (it.entry.is_marked, "{it.entry.part.text},{it.written_quantity()},{it.entry.group.text()}")
  })

  has_sides = world.placed.any(it => it.pose.face is :bottom)
  side_column = if has_sides { ",{world.side_heading.name}" } else { "" }
  placement_headings = "position,{world.export.headings()},rotation{side_column}"
  placements = world.placed.map(it => {
    side = if has_sides { ",{it.pose.face.name}" } else { "" }
    pose = "{world.export.cells(it)},{it.pose.angle.text}"
    (it.is_marked, "{it.name.text()},{pose}{side}")
  })

  var variants = Variant.all.map(it => (false, "{it.name},,"))
  for it in world.changes {
    variants.push(
      (it.entry.is_marked, "{it.variant.name},{it.entry.group.text()},{it.entry.part.text}")
    )
  }

  has_flipped = world.boards.any(it => it.face is :bottom)
  var panel =
    "board,x,y,units,rotation{if has_flipped { ",{world.side_heading.name}" } else { "" }}\n"
  for at, it in world.boards {
    side = if has_flipped { ",{it.face.name}" } else { "" }
    panel.add("{at},{it.scale.cells(it.x, it.y)},{it.quarters * 90}{side}\n")
  }

  write_file("parts", world.with_marks("part,quantity,positions", parts))
  write_file("placements", world.with_marks(placement_headings, placements))
  write_file("variants", world.with_marks("variant,positions,part", variants))
  write_file("panel", panel)
}

fn World.size_options(self) -> Text {
  Outline { width, height, scale, turnover } = @outline else return ""
  flip = if turnover is some(way) { " --flip {way.text}" } else { "" }
  " --size {scale.point(width.ticks, height.ticks).replace(",", "x")}{scale.units}{flip}"
}

// Each row comes with whether it's marked.
fn World.with_marks(self, headings: Str, rows: [(Bool, Text)]) -> Text {
  has_marks = rows.any(row => row.0)
  var text = if has_marks { "{@mark_heading.name},{headings}\n" } else { "{headings}\n" }
  for (is_marked, row) in rows {
    if has_marks {
      text.add("{if is_marked { @mark_heading.if_omitted } else { @mark_heading.if_fitted }},")
    }

    text.add("{row}\n")
  }

  text
}

fn Group.text(self) -> Text {
  (low, high) = (min(@one_end, @other_end), max(@one_end, @other_end))
  range = if @is_terse {
    "{@prefix.text.lower_ascii()}{low}-{high}"
  } else {
    "{@prefix.text}{low}-{@prefix.text}{high}"
  }

  if @extra is some(name) {
    "{range}{if @is_terse { ";" } else { " " }}{name.text()}"
  } else {
    range
  }
}

fn Scale.cells(self, x: Length, y: Length) -> Text { "{@point(x.ticks, y.ticks)},{@units}" }

fn Export.headings(self) -> Text {
  headings = (@decoys() + [@heading(@x, "X"), @heading(@y, "Y")]).join(",")
  if @units is :option | :headings { headings } else { "{headings},units" }
}

fn Export.cells(self, it: Placed) -> Text {
  cells = if @units is :option | :headings {
    @scale.point(it.pose.x.ticks, it.pose.y.ticks)
  } else if @x.names_unit or @y.names_unit {
    @scale.cells(it.pose.x, it.pose.y)
  } else {
    it.scale.cells(it.pose.x, it.pose.y)
  }

  "?,".repeat(@decoys().size) + cells
}

fn Export.option(self) -> Text {
  match @units {
    :column | :headings => ""
    :option => " --units {@scale.units}"
    :both(scale) => " --units {scale.units}"
  }
}
