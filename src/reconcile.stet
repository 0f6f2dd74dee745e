// Works out a whole run's results from the files' contents.
part proofs/reconcile

import ./assignments { Assignment }
import ./disagreements { Disagreement }
import ./evidence {
  covers_board, covers_filled_spots, covers_variant, is_listed, is_placed, is_spot_filled,
  is_true_of_board, is_true_of_variant, names,
}
import ./inspection { Check }
import ./panel { Panel }
import ./parts { Contents, PartsLine }
import ./placements { Placement }
import ./positions { Position }
import ./variants { Variant }

// `checks` is for one board, and is none if the variant is blocked.
pub data Outcome { variant: Text, checks: List<Check>? }

pub data Results { outcomes: List<Outcome>, disagreements: List<Disagreement> }

pub fn reconcile(
  lines: [PartsLine],
  placements: [Placement],
  variants: [Variant],
  panel: Panel,
) -> Results {
  // The report and the output files know a variant by its name.
  proved require variants.all_distinct(variant => variant.name)

  // Each variant gets its own checks.
  claim result.outcomes.size == variants.size and every at, outcome in result.outcomes {
    outcome.variant == variants[at].name
      and are_checks_of(outcome.checks, variants[at], lines, placements)
  }

  // No list asks for one spot to be both filled and empty.
  claim every outcome in result.outcomes { agree_at_each_spot(outcome.checks) }

  // Every disagreement is reported, and nothing false is.
  claim covers_board(result.disagreements, lines, placements, panel)
  claim every variant in variants {
    covers_variant(result.disagreements, variant, lines, placements)
      and covers_filled_spots(result.disagreements, variant, lines, placements)
  }

  claim every each in result.disagreements {
    is_true_of_board(each, lines, placements, panel)
      or any variant in variants { is_true_of_variant(each, variant, lines, placements) }
  }

  claim every at, outcome in result.outcomes {
    loses_no_position(outcome.checks, result.disagreements, variants[at], lines, placements)
  }

  // A variant has no list exactly if the report says that it's blocked.
  claim every outcome in result.outcomes {
    (outcome.checks is none) == has_blocked_row(result.disagreements, outcome.variant)
  }

  claim result.disagreements.is_empty() == files_agree(lines, placements, variants, panel)

  listed = assignments.of_lines(lines)
  of_board = disagreements.find(lines, listed, placements, panel)
  var outcomes = List<Outcome>(), of_variants = List<Disagreement>()
  for at, variant in variants {
    invariant outcomes.size == at and every done, outcome in outcomes {
      outcome.variant == variants[done].name
        and are_checks_of(outcome.checks, variants[done], lines, placements)
        and agree_at_each_spot(outcome.checks)
    }

    invariant every done in variants[..at] {
      covers_variant(of_variants, done, lines, placements)
        and covers_filled_spots(of_variants, done, lines, placements)
    }

    (checks, rows) = reconcile_variant(variant, lines, listed, placements)
    outcomes.push(Outcome { variant: variant.name, checks })
    of_variants.append(rows)
  }

  spec all = of_board + of_variants
  proof evidence.more_rows_cover(of_board, all, lines, placements, panel)
  prove every variant in variants {
    covers_variant(all, variant, lines, placements)
      and covers_filled_spots(all, variant, lines, placements)
  } by {
    evidence.more_rows_cover_variant(of_variants, all, variant, lines, placements)
  }

  prove every at, outcome in outcomes {
    loses_no_position(outcome.checks, all, variants[at], lines, placements)
  } by {
    nothing_goes_missing(outcome.checks, all, variants[at], lines, placements, panel)
  }

  prove every at, outcome in outcomes {
    (outcome.checks is none) == has_blocked_row(all, outcome.variant)
  } by {
    blocked_row_means_clash(all, at, variants, lines, placements, panel)
  }

  proof only_agreement_is_silent(all, variants, lines, placements, panel)

  Results { outcomes, disagreements: of_board + of_variants }
}

// There are no checks exactly if the variant has a clash. Otherwise there's one for each position
// that has contents in this variant and exactly one spot, unless it's omitted and a part fills that
// spot. There are no others.
pub spec fn are_checks_of(
  checks: List<Check>?,
  variant: Variant,
  lines: [PartsLine],
  placements: [Placement],
) -> Bool {
  opaque
  is_blocked = any position: Position { variant.has_clash(lines, position) }
  list = checks else return is_blocked

  are_all_right = every check in list {
    variant.calls_for(lines, check.position, check.contents)
      and inspection.is_only_at(placements, check.position, check.spot)
      and not is_spot_filled(check.position, variant, lines, placements)
  }

  are_all_there = every placement in placements {
    every contents: Contents {
      if variant.calls_for(lines, placement.position, contents)
          and inspection.is_only_at(placements, placement.position, placement.spot)
          and not is_spot_filled(placement.position, variant, lines, placements) {
        any check in list { check.position == placement.position }
      }
    }
  }

  not is_blocked and are_all_right and are_all_there and list.all_distinct(check => check.position)
}

// Checks at one x, y and side agree on whether there's a part.
spec fn agree_at_each_spot(checks: List<Check>?) -> Bool {
  opaque
  list = checks else return true
  every a in list {
    every b in list {
      if a.spot.x == b.spot.x and a.spot.y == b.spot.y and a.spot.side == b.spot.side {
        (a.contents is :empty) == (b.contents is :empty)
      }
    }
  }
}

// A list has each position that a file names for this variant, or else the report says why not.
spec fn loses_no_position(
  checks: List<Check>?,
  report: [Disagreement],
  variant: Variant,
  lines: [PartsLine],
  placements: [Placement],
) -> Bool {
  opaque
  list = checks else return true
  every position: Position {
    if is_listed(lines, position) or is_placed(placements, position) or variant.touches(position) {
      (any check in list { check.position == position })
        or explains_absence(report, variant, lines, placements, position)
    }
  }
}

// A row for the board or for this variant gives the reason why the position is left out.
spec fn explains_absence(
  report: [Disagreement],
  variant: Variant,
  lines: [PartsLine],
  placements: [Placement],
  position: Position,
) -> Bool {
  opaque
  if not is_placed(placements, position) {
    names(report, none, :not_placed, position) or names(report, variant.name, :not_placed, position)
  } else if not is_listed(lines, position) and not variant.touches(position) {
    names(report, none, :not_in_parts, position)
  } else if is_spot_filled(position, variant, lines, placements) {
    names(report, variant.name, :spot_filled, position)
  } else {
    names(report, none, :conflicting_placements, position)
  }
}

pub spec fn has_blocked_row(report: [Disagreement], variant: Text) -> Bool {
  any each in report { each.problem is :blocked and each.variant == variant }
}

// What a user expects of files that raise no disagreement, said without the kinds of row.
pub spec fn files_agree(
  lines: [PartsLine],
  placements: [Placement],
  variants: [Variant],
  panel: Panel,
) -> Bool {
  opaque
  are_parts_sound = every at, line in lines {
    line.quantity == line.positions.size and every position in line.positions {
      is_placed(placements, position)
        and every earlier in 0..at { not lines[earlier].positions.has(position) }
    }
  }

  are_placements_sound = every at, each in placements {
    is_listed(lines, each.position)
      and not evidence.omits_a_part(each, lines)
      and not panel.is_ever_outside(each.spot)
      and every earlier in 0..at {
        placements[earlier].position != each.position
          and not evidence.share_a_spot(placements[earlier], each)
      }
  }

  are_variants_sound = every variant in variants {
    every change in variant.changes {
      is_listed(lines, change.position) and not variant.has_clash(lines, change.position)
    }
  }

  are_parts_sound and are_placements_sound and are_variants_sound
}

// Returns the variant's checks, and its rows of the report.
fn reconcile_variant(
  variant: Variant,
  lines: [PartsLine],
  listed: [Assignment],
  placements: [Placement],
) -> (List<Check>?, List<Disagreement>) {
  proved require assignments.are_assignments_of(listed, lines)
  claim are_checks_of(result.0, variant, lines, placements) and agree_at_each_spot(result.0)
  claim covers_variant(result.1, variant, lines, placements)
  claim covers_filled_spots(result.1, variant, lines, placements)
  claim every each in result.1 { is_true_of_variant(each, variant, lines, placements) }

  in_force = variant.apply(listed)
  prove every each in in_force { variant.calls_for(lines, each.position, each.contents) }
  prove every position: Position, contents: Contents {
    if variant.calls_for(lines, position, contents) {
      any each in in_force { each.position == position and each.contents == contents }
    }
  }

  rows = disagreements.of_variant(variant, lines, listed, in_force, placements)
  var checks = inspection.checks(in_force, placements) else return (none, rows)
  fillers = inspection.fillers(checks)
  prove checks_every_position(checks, variant, lines, placements)
  prove every position: Position {
    fillers.has(position) == is_spot_filled(position, variant, lines, placements)
  }

  checks.retain(check => not fillers.has(check.position))
  (checks, rows + disagreements.spot_filled_rows(variant.name, fillers, placements))
}
