// Why a report that's complete and true accounts for what the lists leave out.
part of reconcile

proof fn nothing_goes_missing(
  checks: List<Check>?,
  report: [Disagreement],
  variant: Variant,
  lines: [PartsLine],
  placements: [Placement],
  panel: Panel,
) {
  require are_checks_of(checks, variant, lines, placements)
  require covers_board(report, lines, placements, panel),
    covers_variant(report, variant, lines, placements)
  require covers_filled_spots(report, variant, lines, placements)

  claim loses_no_position(checks, report, variant, lines, placements)

  prove every position: Position {
    if is_listed(lines, position) or variant.touches(position) {
      any contents: Contents { variant.calls_for(lines, position, contents) }
    }
  }
}

proof fn blocked_row_means_clash(
  report: [Disagreement],
  at: Int,
  variants: [Variant],
  lines: [PartsLine],
  placements: [Placement],
  panel: Panel,
) {
  require 0 <= at < variants.size, variants.all_distinct(variant => variant.name)
  require covers_variant(report, variants[at], lines, placements)
  require every each in report {
    is_true_of_board(each, lines, placements, panel)
      or any variant in variants { is_true_of_variant(each, variant, lines, placements) }
  }

  claim has_blocked_row(report, variants[at].name)
    == any position: Position { variants[at].has_clash(lines, position) }
}

proof fn only_agreement_is_silent(
  report: [Disagreement],
  variants: [Variant],
  lines: [PartsLine],
  placements: [Placement],
  panel: Panel,
) {
  require covers_board(report, lines, placements, panel)
  require every variant in variants { covers_variant(report, variant, lines, placements) }
  require every each in report {
    is_true_of_board(each, lines, placements, panel)
      or any variant in variants { is_true_of_variant(each, variant, lines, placements) }
  }

  claim report.is_empty() == files_agree(lines, placements, variants, panel)
}

// These are a variant's checks before any empty one gives way to a part.
spec fn checks_every_position(
  checks: [Check],
  variant: Variant,
  lines: [PartsLine],
  placements: [Placement],
) -> Bool {
  opaque
  are_all_right = every check in checks {
    variant.calls_for(lines, check.position, check.contents)
      and inspection.is_only_at(placements, check.position, check.spot)
  }

  are_all_there = every placement in placements {
    every contents: Contents {
      if variant.calls_for(lines, placement.position, contents)
          and inspection.is_only_at(placements, placement.position, placement.spot) {
        any check in checks {
          check.position == placement.position
            and check.contents == contents
            and check.spot == placement.spot
        }
      }
    }
  }

  are_all_right
    and are_all_there
    and every position: Position { not variant.has_clash(lines, position) }
}
