// What makes a disagreement true, and which ones a report has to have. Only claims use these.
part proofs/evidence

import ./disagreements { Disagreement, Problem }
import ./inspection { is_only_at }
import ./panel { Panel }
import ./parts { Contents, PartsLine }
import ./placements { Placement }
import ./positions { Position }
import ./variants { Variant }

pub spec fn is_listed(lines: [PartsLine], position: Position) -> Bool {
  any line in lines { line.positions.has(position) }
}

pub spec fn is_placed(placements: [Placement], position: Position) -> Bool {
  any each in placements { each.position == position }
}

// The placement is marked omitted, though a parts line gives its position a part.
pub spec fn omits_a_part(it: Placement, lines: [PartsLine]) -> Bool {
  it.is_marked_omitted and any line in lines {
    line.positions.has(it.position) and line.contents is :part(_)
  }
}

// The files bear out this disagreement about the whole board, on the line that it names.
pub spec fn is_true_of_board(
  it: Disagreement,
  lines: [PartsLine],
  placements: [Placement],
  panel: Panel,
) -> Bool {
  opaque
  it.variant is none and match it.file {
    :parts => is_true_of_parts(it, lines, placements)
    :placements => is_true_of_placements(it, lines, placements, panel)
    :variants => false
  }
}

pub spec fn is_true_of_parts(
  it: Disagreement,
  lines: [PartsLine],
  placements: [Placement],
) -> Bool {
  position = it.position
    else return it.problem is :wrong_quantity and any line in lines {
      line.line == it.line and line.quantity != line.positions.size
    }

  match it.problem {
    :not_placed => not is_placed(placements, position)
      and any line in lines { line.line == it.line and line.positions.has(position) }
    :listed_twice | :conflicting_parts => any at, line in lines {
      line.line == it.line and line.positions.has(position) and any earlier in 0..at {
        lines[earlier].positions.has(position)
          and (lines[earlier].contents == line.contents) == (it.problem is :listed_twice)
      }
    }
    else => false
  }
}

pub spec fn is_true_of_placements(
  it: Disagreement,
  lines: [PartsLine],
  placements: [Placement],
  panel: Panel,
) -> Bool {
  any at, each in placements {
    each.line == it.line and it.position == each.position and match it.problem {
      :not_in_parts => not is_listed(lines, each.position)
      :placed_twice | :conflicting_placements => any earlier in 0..at {
        placements[earlier].position == each.position
          and (placements[earlier].spot == each.spot) == (it.problem is :placed_twice)
      }
      :shared_spot => any other in placements { share_a_spot(each, other) }
      :omitted_in_placements => omits_a_part(each, lines)
      :off_panel => panel.is_ever_outside(each.spot)
      else => false
    }
  }
}

pub spec fn share_a_spot(a: Placement, b: Placement) -> Bool {
  a.position != b.position
    and a.spot.x == b.spot.x
    and a.spot.y == b.spot.y
    and a.spot.side == b.spot.side
}

// The variant has a list and omits this position, whose one spot is also the one spot of a position
// that gets a part.
pub spec fn is_spot_filled(
  position: Position,
  variant: Variant,
  lines: [PartsLine],
  placements: [Placement],
) -> Bool {
  opaque
  is_blocked = any other: Position { variant.has_clash(lines, other) }
  not is_blocked and variant.calls_for(lines, position, :empty) and any own in placements {
    own.position == position
      and is_only_at(placements, position, own.spot)
      and any other in placements {
        share_a_spot(own, other)
          and is_only_at(placements, other.position, other.spot)
          and any contents: Contents {
            contents is :part(_) and variant.calls_for(lines, other.position, contents)
          }
      }
  }
}

pub spec fn is_at_first_placement(it: Disagreement, placements: [Placement]) -> Bool {
  it.file is :placements and any at, each in placements {
    each.line == it.line
      and it.position == each.position
      and every earlier in 0..at { placements[earlier].position != each.position }
  }
}

// The files bear out this disagreement about the variant, on the line that it names.
pub spec fn is_true_of_variant(
  it: Disagreement,
  variant: Variant,
  lines: [PartsLine],
  placements: [Placement],
) -> Bool {
  opaque
  position = it.position else return false
  is_on_its_line = if it.problem is :spot_filled {
    is_at_first_placement(it, placements)
  } else if variant.touches(position) {
    it.file is :variants
      and any change in variant.changes { change.line == it.line and change.position == position }
  } else {
    it.file is :parts
      and any line in lines { line.line == it.line and line.positions.has(position) }
  }

  it.variant == variant.name and is_on_its_line and match it.problem {
    :spot_filled => is_spot_filled(position, variant, lines, placements)
    :blocked => variant.has_clash(lines, position)
    :not_in_parts => not is_listed(lines, position)
    :not_placed => not is_placed(placements, position)
    else => false
  }
}

// There's a row with this problem and position. `variant` is none for the whole board.
pub spec fn names(
  found: [Disagreement],
  variant: Text?,
  problem: Problem,
  position: Position,
) -> Bool {
  any it in found {
    it.variant == variant and it.problem == problem and it.position == position
  }
}

// The same, for a row that points to this line.
pub spec fn reports(
  found: [Disagreement],
  variant: Text?,
  problem: Problem,
  position: Position?,
  line: Int,
) -> Bool {
  any it in found {
    it.variant == variant and it.problem == problem and it.position == position and it.line == line
  }
}

// No disagreement about the whole board is missing.
pub spec fn covers_board(
  found: [Disagreement],
  lines: [PartsLine],
  placements: [Placement],
  panel: Panel,
) -> Bool {
  covers_quantities(found, lines)
    and covers_unplaced(found, lines, placements)
    and covers_unlisted(found, lines, placements)
    and covers_repeated_parts(found, lines)
    and covers_repeated_placements(found, placements)
    and covers_shared_spots(found, placements)
    and covers_omitted_placements(found, lines, placements)
    and covers_off_panel(found, placements, panel)
}

pub spec fn covers_quantities(found: [Disagreement], lines: [PartsLine]) -> Bool {
  opaque
  every line in lines {
    if line.quantity != line.positions.size {
      reports(found, none, :wrong_quantity, none, line.line)
    }
  }
}

pub spec fn covers_unplaced(
  found: [Disagreement],
  lines: [PartsLine],
  placements: [Placement],
) -> Bool {
  opaque
  every line in lines {
    every position in line.positions {
      is_placed(placements, position) or reports(found, none, :not_placed, position, line.line)
    }
  }
}

pub spec fn covers_unlisted(
  found: [Disagreement],
  lines: [PartsLine],
  placements: [Placement],
) -> Bool {
  opaque
  every each in placements {
    is_listed(lines, each.position) or reports(found, none, :not_in_parts, each.position, each.line)
  }
}

// Each line that repeats a position is reported, and a position with different parts is a conflict.
pub spec fn covers_repeated_parts(found: [Disagreement], lines: [PartsLine]) -> Bool {
  opaque
  every at, line in lines {
    every earlier in 0..at {
      every position in line.positions {
        if lines[earlier].positions.has(position) {
          (reports(found, none, :listed_twice, position, line.line)
              or reports(found, none, :conflicting_parts, position, line.line))
            and (lines[earlier].contents == line.contents
              or names(found, none, :conflicting_parts, position))
        }
      }
    }
  }
}

// Each line that repeats a position is reported, and a position with different spots is a conflict.
pub spec fn covers_repeated_placements(found: [Disagreement], placements: [Placement]) -> Bool {
  opaque
  every at, each in placements {
    every earlier in 0..at {
      if placements[earlier].position == each.position {
        (reports(found, none, :placed_twice, each.position, each.line)
            or reports(found, none, :conflicting_placements, each.position, each.line))
          and (placements[earlier].spot == each.spot
            or names(found, none, :conflicting_placements, each.position))
      }
    }
  }
}

// Of any two positions at one spot, at least one is reported.
pub spec fn covers_shared_spots(found: [Disagreement], placements: [Placement]) -> Bool {
  opaque
  every a in placements {
    every b in placements {
      if share_a_spot(a, b) {
        reports(found, none, :shared_spot, a.position, a.line)
          or reports(found, none, :shared_spot, b.position, b.line)
      }
    }
  }
}

pub spec fn covers_omitted_placements(
  found: [Disagreement],
  lines: [PartsLine],
  placements: [Placement],
) -> Bool {
  opaque
  every each in placements {
    if omits_a_part(each, lines) {
      reports(found, none, :omitted_in_placements, each.position, each.line)
    }
  }
}

pub spec fn covers_off_panel(found: [Disagreement], placements: [Placement], panel: Panel) -> Bool {
  opaque
  every each in placements {
    if panel.is_ever_outside(each.spot) {
      reports(found, none, :off_panel, each.position, each.line)
    }
  }
}

// Each clash is reported, and so is each change to a position that the parts list lacks. If the
// parts list has the position, its own row says that there's no placement.
pub spec fn covers_variant(
  found: [Disagreement],
  variant: Variant,
  lines: [PartsLine],
  placements: [Placement],
) -> Bool {
  opaque
  (every position: Position {
    if variant.has_clash(lines, position) { names(found, variant.name, :blocked, position) }
  })
    and every it in variant.changes {
      if not is_listed(lines, it.position) {
        reports(found, variant.name, :not_in_parts, it.position, it.line)
          and (is_placed(placements, it.position)
            or reports(found, variant.name, :not_placed, it.position, it.line))
      }
    }
}

// Each empty check that gives way to a part is reported.
pub spec fn covers_filled_spots(
  found: [Disagreement],
  variant: Variant,
  lines: [PartsLine],
  placements: [Placement],
) -> Bool {
  opaque
  every position: Position {
    if is_spot_filled(position, variant, lines, placements) {
      names(found, variant.name, :spot_filled, position)
    }
  }
}
