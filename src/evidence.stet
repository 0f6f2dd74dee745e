// What the files have to say for each kind of disagreement to be true. Only claims use these.
import ./disagreements { Disagreement }
import ./parts { PartsLine }
import ./placements { Placement }
import ./positions { Position }
import ./variants { Variant }

pub spec fn is_listed(lines: [PartsLine], position: Position) -> Bool {
  any line in lines { line.positions.has(position) }
}

pub spec fn is_placed(placements: [Placement], position: Position) -> Bool {
  any each in placements { each.position == position }
}

// The files bear out this disagreement about the whole board, on the line that it names.
pub spec fn is_true_of_board(
  it: Disagreement,
  lines: [PartsLine],
  placements: [Placement],
) -> Bool {
  it.variant is none and match it.file {
    :parts => is_true_of_parts(it, lines, placements)
    :placements => is_true_of_placements(it, lines, placements)
    :variants => false
  }
}

pub spec fn is_true_of_parts(
  it: Disagreement,
  lines: [PartsLine],
  placements: [Placement],
) -> Bool {
  position = it.position
    else return it.problem is :wrong_quantity and any line in lines {
      line.line == it.line and line.quantity != line.positions.size
    }

  match it.problem {
    :not_placed => not is_placed(placements, position)
      and any line in lines { line.line == it.line and line.positions.has(position) }
    :listed_twice | :conflicting_parts => any at, line in lines {
      line.line == it.line and line.positions.has(position) and any earlier in 0..at {
        lines[earlier].positions.has(position)
          and (lines[earlier].contents == line.contents) == (it.problem is :listed_twice)
      }
    }
    else => false
  }
}

pub spec fn is_true_of_placements(
  it: Disagreement,
  lines: [PartsLine],
  placements: [Placement],
) -> Bool {
  any at, each in placements {
    each.line == it.line and it.position == each.position and match it.problem {
      :not_in_parts => not is_listed(lines, each.position)
      :placed_twice | :conflicting_placements => any earlier in 0..at {
        placements[earlier].position == each.position
          and (placements[earlier].spot == each.spot) == (it.problem is :placed_twice)
      }
      :shared_spot => any other in placements { share_a_spot(each, other) }
      else => false
    }
  }
}

pub spec fn share_a_spot(a: Placement, b: Placement) -> Bool {
  a.position != b.position
    and a.spot.x == b.spot.x
    and a.spot.y == b.spot.y
    and a.spot.side == b.spot.side
}

// The files bear out this disagreement about the variant, on the line that it names.
pub spec fn is_true_of_variant(
  it: Disagreement,
  variant: Variant,
  lines: [PartsLine],
  placements: [Placement],
) -> Bool {
  position = it.position else return false
  is_on_its_line = if variant.touches(position) {
    it.file is :variants
      and any change in variant.changes { change.line == it.line and change.position == position }
  } else {
    it.file is :parts
      and any line in lines { line.line == it.line and line.positions.has(position) }
  }

  it.variant == variant.name and is_on_its_line and match it.problem {
    :blocked => variant.has_clash(lines, position)
    :not_in_parts => not is_listed(lines, position)
    :not_placed => not is_placed(placements, position)
    else => false
  }
}
