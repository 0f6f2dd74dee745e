// Finds everything that the files disagree about, with each other or with themselves.
import ./assignments { Assignment }
import ./evidence {
  covers_board, covers_quantities, covers_repeated_placements, covers_shared_spots, covers_variant,
  is_placed, is_true_of_board, is_true_of_variant, names, reports,
}
import ./panel { Panel }
import ./parts { PartsLine }
import ./placements { Placement }
import ./positions { Position }
import ./variants { Variant }

pub type File = parts | placements | variants

pub type Problem =
  | wrong_quantity
  | conflicting_parts
  | listed_twice
  | not_placed
  | not_in_parts
  | conflicting_placements
  | placed_twice
  | shared_spot
  | omitted_in_placements
  | off_panel
  | spot_filled
  | blocked

pub data Disagreement {
  variant: Text? = none,  // none if it's about the board as a whole
  problem: Problem,
  position: Position?,  // none if it's about a whole line
  file: File,
  line: Int,
  detail: Text,
}

spec fn Disagreement.is_kind(self, problem: Problem, file: File) -> Bool {
  @variant is none and @problem == problem and @file == file
}

// Returns the disagreements of the parts list and then of the placement file, by line.
pub fn find(
  lines: [PartsLine],
  listed: [Assignment],
  placements: [Placement],
  panel: Panel,
) -> List<Disagreement> {
  proved require assignments.are_assignments_of(listed, lines)
  proved require assignments.repeats_come_from_later_lines(listed, lines)
  proved require assignments.are_in_line_order(listed, lines)
  claim covers_board(result, lines, placements, panel)
  claim every each in result { is_true_of_board(each, lines, placements, panel) }

  wrong_quantity = wrong_quantity_rows(lines)
  repeated_parts = repeated_part_rows(listed)
  not_placed = not_placed_rows(listed, :parts, placements)
  not_in_parts = not_in_parts_rows(listed, placements)
  repeated_placements = repeated_placement_rows(placements)
  shared_spot = shared_spot_rows(placements)
  omitted_in_placements = omitted_in_placements_rows(listed, placements)
  off_panel = off_panel_rows(placements, panel)
  prove every each in repeated_parts { is_true_of_board(each, lines, placements, panel) }
  prove every each in not_placed { is_true_of_board(each, lines, placements, panel) }
  prove every each in not_in_parts { is_true_of_board(each, lines, placements, panel) }
  proof evidence.kinds_cover_board(
    wrong_quantity, repeated_parts, not_placed, not_in_parts, repeated_placements, shared_spot,
    omitted_in_placements, off_panel, lines, placements, panel,
  )

  var found = wrong_quantity
    + repeated_parts
    + not_placed
    + not_in_parts
    + repeated_placements
    + shared_spot
    + omitted_in_placements
    + off_panel
  spec unsorted = found
  found.sort_by(each => (Int(each.file), each.line))
  proof evidence.more_rows_cover(unsorted, found, lines, placements, panel)
  found
}

// Returns what blocks the variant, and then its changes to positions that another file lacks.
// `in_force` is what's left of `listed` once the variant is applied, along with its changes.
pub fn of_variant(
  variant: Variant,
  lines: [PartsLine],
  listed: [Assignment],
  in_force: [Assignment],
  placements: [Placement],
) -> List<Disagreement> {
  proved require assignments.are_assignments_of(listed, lines)
  proved require variant.leaves_in_force(listed, in_force)
  claim covers_variant(result, variant, lines, placements)
  claim every each in result { is_true_of_variant(each, variant, lines, placements) }

  prove every it in in_force { variant.calls_for(lines, it.position, it.contents) }

  clashes = blocked_rows(variant, in_force)
  prove every position: Position {
    variant.has_clash(lines, position) == names(clashes, none, :blocked, position)
  }

  strays = stray_change_rows(variant, listed, placements)
  prove every each in clashes + strays {
    is_true_of_variant(Disagreement { ..each, variant: variant.name }, variant, lines, placements)
  }

  for_variant(variant.name, clashes + strays)
}

// Returns a row for each omitted position in `fillers`, at that position's first placement.
pub fn spot_filled_rows(
  variant: Text,
  fillers: Map<Position, Position>,
  placements: [Placement],
) -> List<Disagreement> {
  claim every each in placements {
    if fillers.has(each.position) { names(result, variant, :spot_filled, each.position) }
  }

  claim every each in result {
    each.variant == variant
      and each.problem is :spot_filled
      and each.position is some(position)
      and fillers.has(position)
      and evidence.is_at_first_placement(each, placements)
  }

  var found = List<Disagreement>(), reported = Set<Position>()
  for at, each in placements {
    invariant every done in placements[..at] {
      if fillers.has(done.position) { reported.has(done.position) }
    }

    invariant every position in reported { names(found, none, :spot_filled, position) }
    invariant every row in found {
      row.problem is :spot_filled
        and row.position is some(position)
        and fillers.has(position)
        and evidence.is_at_first_placement(row, placements)
    }

    if fillers.get(each.position) is some(filler) and reported.add(each.position) {
      found.push(about_placement(:spot_filled, each, "{filler} fills the spot"))
    }
  }

  for_variant(variant, found)
}

// Every row is made as if for the whole board, and gets its variant here.
fn for_variant(name: Text, found: [Disagreement]) -> List<Disagreement> {
  claim every each in result {
    any it in found { each == Disagreement { ..it, variant: name } }
  }

  claim every it in found { reports(result, name, it.problem, it.position, it.line) }

  found.map(each => Disagreement { ..each, variant: name })
}

fn stray_change_rows(
  variant: Variant,
  listed: [Assignment],
  placements: [Placement],
) -> List<Disagreement> {
  claim every it in variant.changes {
    if every other in listed { other.position != it.position } {
      reports(result, none, :not_in_parts, it.position, it.line)
        and (is_placed(placements, it.position)
          or reports(result, none, :not_placed, it.position, it.line))
    }
  }

  claim every each in result {
    any it in variant.changes {
      each.position == it.position
        and each.line == it.line
        and (every other in listed { other.position != it.position })
        and (each.is_kind(:not_in_parts, :variants)
          or (each.is_kind(:not_placed, :variants) and not is_placed(placements, it.position)))
    }
  }

  known = Set.of(listed.map(each => each.position))
  strays = variant.changes.filter(change => not known.has(change.position))
  strays.map(each => about_assignment(:not_in_parts, :variants, each, "no parts line names it"))
    + not_placed_rows(strays, :variants, placements)
}

fn blocked_rows(variant: Variant, in_force: [Assignment]) -> List<Disagreement> {
  claim every a in in_force {
    every b in in_force {
      if a.position == b.position and a.contents != b.contents {
        names(result, none, :blocked, a.position)
      }
    }
  }

  claim every each in result {
    any later in in_force {
      each.is_kind(:blocked, if variant.touches(later.position) { :variants } else { :parts })
        and each.position == later.position
        and each.line == later.line
        and any first in in_force {
          first.position == later.position and first.contents != later.contents
        }
    }
  }

  changed = Set.of(variant.changes.map(change => change.position))
  repeats(in_force, each => each.position)
    .filter(((first, later)) => first.contents != later.contents)
    .map(((first, later)) => {
      file: File = if changed.has(later.position) { :variants } else { :parts }
      about_assignment(:blocked, file, later, both_claims(first, later))
    })
}

fn wrong_quantity_rows(lines: [PartsLine]) -> List<Disagreement> {
  claim every each in result {
    each.is_kind(:wrong_quantity, :parts) and each.position is none and any line in lines {
      line.line == each.line and line.quantity != line.positions.size
    }
  }

  claim covers_quantities(result, lines)

  lines.filter(each => each.quantity != each.positions.size).map(each => {
    counted = each.positions.size.with_noun("distinct position", "distinct positions")
    detail = "{each.contents.label()} has a quantity of {each.quantity} but {counted}"
    Disagreement { problem: :wrong_quantity, position: none, file: :parts, line: each.line, detail }
  })
}

// Compares each later claim on a position with the first, for listed_twice or conflicting_parts.
fn repeated_part_rows(listed: [Assignment]) -> List<Disagreement> {
  claim every at, later in listed {
    every earlier in 0..at {
      if listed[earlier].position == later.position {
        reports(result, none, :listed_twice, later.position, later.line)
          or reports(result, none, :conflicting_parts, later.position, later.line)
      }
    }
  }

  claim every a in listed {
    every b in listed {
      if a.position == b.position and a.contents != b.contents {
        names(result, none, :conflicting_parts, a.position)
      }
    }
  }

  claim every each in result {
    any at, later in listed {
      each.position == later.position and each.line == later.line and any earlier in 0..at {
        listed[earlier].position == later.position
          and each.is_kind(
            if listed[earlier].contents == later.contents {
              :listed_twice
            } else {
              :conflicting_parts
            },
            :parts,
          )
      }
    }
  }

  repeats(listed, each => each.position).map(((first, later)) => {
    problem: Problem = if first.contents == later.contents {
      :listed_twice
    } else {
      :conflicting_parts
    }

    about_assignment(problem, :parts, later, both_claims(first, later))
  })
}

fn both_claims(first: Assignment, later: Assignment) -> Text {
  "{later.contents.label()} here and {first.contents.label()} on line {first.line}"
}

fn not_placed_rows(
  listed: [Assignment],
  file: File,
  placements: [Placement],
) -> List<Disagreement> {
  claim every each in result {
    each.is_kind(:not_placed, file) and any it in listed {
      each.position == it.position
        and each.line == it.line
        and not is_placed(placements, it.position)
    }
  }

  claim every each in listed {
    if not placements.any(other => other.position == each.position) {
      reports(result, none, :not_placed, each.position, each.line)
    }
  }

  placed = Set.of(placements.map(each => each.position))
  listed.filter(each => not placed.has(each.position)).map(each => {
    about_assignment(:not_placed, file, each, "{each.contents.label()} has no placement")
  })
}

fn not_in_parts_rows(listed: [Assignment], placements: [Placement]) -> List<Disagreement> {
  claim every each in result {
    each.is_kind(:not_in_parts, :placements) and any it in placements {
      each.position == it.position
        and each.line == it.line
        and every other in listed { other.position != it.position }
    }
  }

  claim every each in placements {
    if not listed.any(other => other.position == each.position) {
      reports(result, none, :not_in_parts, each.position, each.line)
    }
  }

  known = Set.of(listed.map(each => each.position))
  placements
    .filter(each => not known.has(each.position))
    .map(each => about_placement(:not_in_parts, each, "no parts line names it"))
}

// Compares each later line for a position with the first, for placed_twice or
// conflicting_placements.
fn repeated_placement_rows(placements: [Placement]) -> List<Disagreement> {
  claim covers_repeated_placements(result, placements)
  claim every each in result {
    every lines: List<PartsLine>, panel: Panel { is_true_of_board(each, lines, placements, panel) }
  }

  repeats(placements, each => each.position).map(((first, later)) => {
    if first.spot == later.spot {
      about_placement(:placed_twice, later, "line {first.line} places it the same way")
    } else {
      about_placement(:conflicting_placements, later, "line {first.line} places it differently")
    }
  })
}

fn shared_spot_rows(placements: [Placement]) -> List<Disagreement> {
  claim covers_shared_spots(result, placements)
  claim every each in result {
    every lines: List<PartsLine>, panel: Panel { is_true_of_board(each, lines, placements, panel) }
  }

  repeats(placements, each => each.spot.location())
    .filter(((first, later)) => first.position != later.position)
    .map(((first, later)) => {
      about_placement(
        :shared_spot,
        later,
        "{first.position} is at the same spot on line {first.line}",
      )
    })
}

fn omitted_in_placements_rows(listed: [Assignment], placements: [Placement]) -> List<Disagreement> {
  claim every each in result {
    each.is_kind(:omitted_in_placements, :placements) and any it in placements {
      each.position == it.position
        and each.line == it.line
        and it.is_marked_omitted
        and any other in listed { other.position == it.position and other.contents is :part(_) }
    }
  }

  claim every each in placements {
    every other in listed {
      if each.is_marked_omitted and other.position == each.position and other.contents is :part(_) {
        reports(result, none, :omitted_in_placements, each.position, each.line)
      }
    }
  }

  marked = placements.filter(each => each.is_marked_omitted)
  if marked.is_empty() { return [] }  // Most files have no marks, and needn't pay for the set.

  fitted = Set.of(listed.filter(each => each.contents is :part(_)).map(each => each.position))
  marked
    .filter(each => fitted.has(each.position))
    .map(each => about_placement(:omitted_in_placements, each, "the parts list gives it a part"))
}

fn off_panel_rows(placements: [Placement], panel: Panel) -> List<Disagreement> {
  claim evidence.covers_off_panel(result, placements, panel)
  claim every each in result {
    every lines: List<PartsLine> { is_true_of_board(each, lines, placements, panel) }
  }

  placements.filter_map(each => {
    board = try panel.first_board_outside(each.spot)
    about_placement(:off_panel, each, "it lands outside the panel on board {board.name}")
  })
}

// Returns each item whose key has come up before, after the first item that had that key.
fn repeats<T: Copy + Equal, K: Key + Copy>(items: [T], key: fn(T) -> K) -> List<(T, T)> {
  claim every at, item in items {
    every earlier in 0..at {
      if key(items[earlier]) == key(item) {
        any pair in result { pair.1 == item }
      }
    }
  }

  // Two items with one key have the same first, so they can't differ unless some pair does.
  claim every a in items {
    every b in items {
      if key(a) == key(b) {
        any first in items {
          (first == a or result.has((first, a))) and (first == b or result.has((first, b)))
        }
      }
    }
  }

  claim every pair in result {
    key(pair.0) == key(pair.1) and any at in 0..items.size {
      items[at] == pair.1 and any earlier in 0..at { items[earlier] == pair.0 }
    }
  }

  var first_at = Map<K, Int>(), pairs = List<(T, T)>()
  for at, item in items {
    invariant every known, first in first_at { 0 <= first < at and key(items[first]) == known }
    invariant every done in 0..at {
      first_at.get(key(items[done])) is some(first)
        and first <= done
        and (first == done or pairs.has((items[first], items[done])))
    }

    first = first_at.get_or_insert(key(item), at)
    if first != at { pairs.push((items[first], item)) }
  }

  pairs
}

fn about_assignment(
  problem: Problem,
  file: File,
  about: Assignment,
  take detail: Text,
) -> Disagreement {
  Disagreement { problem, position: about.position, file, line: about.line, detail }
}

fn about_placement(problem: Problem, about: Placement, take detail: Text) -> Disagreement {
  Disagreement { problem, position: about.position, file: :placements, line: about.line, detail }
}
