// Works out a whole run's results from the files' contents.
part proofs/reconcile

import ./disagreements { Disagreement }
import ./evidence {
  covers_board, covers_variant, is_listed, is_placed, is_true_of_board, is_true_of_variant, names,
}
import ./inspection { Check }
import ./parts { Contents, PartsLine }
import ./placements { Placement }
import ./positions { Position }
import ./variants { Variant }

// `checks` is for one board, and is none if the variant is blocked.
pub data Outcome { variant: Text, checks: List<Check>? }

pub data Results { outcomes: List<Outcome>, disagreements: List<Disagreement> }

pub fn reconcile(lines: [PartsLine], placements: [Placement], variants: [Variant]) -> Results {
  // The report and the output files know a variant by its name.
  proved require variants.all_distinct(variant => variant.name)

  // Each variant gets its own checks.
  claim result.outcomes.size == variants.size and every at, outcome in result.outcomes {
    outcome.variant == variants[at].name
      and are_checks_of(outcome.checks, variants[at], lines, placements)
  }

  // No list asks for one spot to be both filled and empty.
  claim every outcome in result.outcomes { agree_at_each_spot(outcome.checks) }

  // Every disagreement is reported, and nothing false is.
  claim covers_board(result.disagreements, lines, placements)
  claim every variant in variants {
    covers_variant(result.disagreements, variant, lines, placements)
  }

  claim every each in result.disagreements {
    is_true_of_board(each, lines, placements)
      or any variant in variants { is_true_of_variant(each, variant, lines, placements) }
  }

  claim every at, outcome in result.outcomes {
    loses_no_position(outcome.checks, result.disagreements, variants[at], lines, placements)
  }

  // A variant has no list exactly if the report says that it's blocked.
  claim every outcome in result.outcomes {
    (outcome.checks is none) == has_blocked_row(result.disagreements, outcome.variant)
  }

  claim result.disagreements.is_empty() == files_agree(lines, placements, variants)

  outcomes = variants.map(variant => {
    Outcome { variant: variant.name, checks: checks_for(variant, lines, placements) }
  })

  of_board = disagreements.find(lines, placements)
  listed = parts.assignments(lines)
  of_variants =
    variants.flat_map(variant => disagreements.of_variant(variant, lines, listed, placements))
  spec all = of_board + of_variants
  proof evidence.more_rows_cover(of_board, all, lines, placements)
  prove every variant in variants { covers_variant(of_variants, variant, lines, placements) } by {
    evidence.more_rows_cover_variant(
      disagreements.of_variant(variant, lines, listed, placements),
      of_variants,
      variant,
      lines,
      placements,
    )
  }

  prove every variant in variants { covers_variant(all, variant, lines, placements) }

  prove every at, outcome in outcomes {
    loses_no_position(outcome.checks, all, variants[at], lines, placements)
  } by {
    nothing_goes_missing(outcome.checks, all, variants[at], lines, placements)
  }

  prove every at, outcome in outcomes {
    (outcome.checks is none) == has_blocked_row(all, outcome.variant)
  } by {
    blocked_row_means_clash(all, at, variants, lines, placements)
  }

  proof only_agreement_is_silent(all, variants, lines, placements)

  Results { outcomes, disagreements: of_board + of_variants }
}

// There are no checks exactly if the variant has a clash. Otherwise there's one for each position
// that has contents in this variant and exactly one spot, and there are no others.
pub spec fn are_checks_of(
  checks: List<Check>?,
  variant: Variant,
  lines: [PartsLine],
  placements: [Placement],
) -> Bool {
  opaque
  is_blocked = any position: Position { variant.has_clash(lines, position) }
  list = checks else return is_blocked

  are_all_right = every check in list {
    variant.calls_for(lines, check.position, check.contents)
      and inspection.is_only_at(placements, check.position, check.spot)
  }

  are_all_there = every placement in placements {
    every contents: Contents {
      if variant.calls_for(lines, placement.position, contents)
          and inspection.is_only_at(placements, placement.position, placement.spot) {
        any check in list { check.position == placement.position }
      }
    }
  }

  not is_blocked and are_all_right and are_all_there and list.all_distinct(check => check.position)
}

// Checks at one x, y and side agree on whether there's a part.
spec fn agree_at_each_spot(checks: List<Check>?) -> Bool {
  opaque
  list = checks else return true
  every a in list {
    every b in list {
      if a.spot.x == b.spot.x and a.spot.y == b.spot.y and a.spot.side == b.spot.side {
        (a.contents is :empty) == (b.contents is :empty)
      }
    }
  }
}

// A list has each position that a file names for this variant, or else the report says why not.
spec fn loses_no_position(
  checks: List<Check>?,
  report: [Disagreement],
  variant: Variant,
  lines: [PartsLine],
  placements: [Placement],
) -> Bool {
  opaque
  list = checks else return true
  every position: Position {
    if is_listed(lines, position) or is_placed(placements, position) or variant.touches(position) {
      (any check in list { check.position == position })
        or explains_absence(report, variant, lines, placements, position)
    }
  }
}

// A row for the board or for this variant gives the reason why the position is left out.
spec fn explains_absence(
  report: [Disagreement],
  variant: Variant,
  lines: [PartsLine],
  placements: [Placement],
  position: Position,
) -> Bool {
  opaque
  if not is_placed(placements, position) {
    names(report, none, :not_placed, position) or names(report, variant.name, :not_placed, position)
  } else if not is_listed(lines, position) and not variant.touches(position) {
    names(report, none, :not_in_parts, position)
  } else {
    names(report, none, :conflicting_placements, position)
  }
}

pub spec fn has_blocked_row(report: [Disagreement], variant: Text) -> Bool {
  any each in report { each.problem is :blocked and each.variant == variant }
}

// What a user expects of files that raise no disagreement, said without the kinds of row.
pub spec fn files_agree(lines: [PartsLine], placements: [Placement], variants: [Variant]) -> Bool {
  opaque
  are_parts_sound = every at, line in lines {
    line.quantity == line.positions.size and every position in line.positions {
      is_placed(placements, position)
        and every earlier in 0..at { not lines[earlier].positions.has(position) }
    }
  }

  are_placements_sound = every at, each in placements {
    is_listed(lines, each.position)
      and not evidence.omits_a_part(each, lines)
      and every earlier in 0..at {
        placements[earlier].position != each.position
          and not evidence.share_a_spot(placements[earlier], each)
      }
  }

  are_variants_sound = every variant in variants {
    every change in variant.changes {
      is_listed(lines, change.position) and not variant.has_clash(lines, change.position)
    }
  }

  are_parts_sound and are_placements_sound and are_variants_sound
}

fn checks_for(variant: Variant, lines: [PartsLine], placements: [Placement]) -> List<Check>? {
  claim are_checks_of(result, variant, lines, placements)

  in_force = variant.apply(parts.assignments(lines))
  prove every each in in_force { variant.calls_for(lines, each.position, each.contents) }
  prove every position: Position, contents: Contents {
    if variant.calls_for(lines, position, contents) {
      any each in in_force { each.position == position and each.contents == contents }
    }
  }

  inspection.checks(in_force, placements)
}
