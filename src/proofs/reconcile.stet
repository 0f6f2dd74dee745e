// Why a report that's complete and true accounts for what the lists leave out.
part of reconcile

proof fn nothing_goes_missing(
  checks: List<Check>?,
  report: [Disagreement],
  variant: Variant,
  lines: [PartsLine],
  placements: [Placement],
) {
  require are_checks_of(checks, variant, lines, placements)
  require covers_board(report, lines, placements),
    covers_variant(report, variant, lines, placements)

  claim loses_no_position(checks, report, variant, lines, placements)

  prove every position: Position {
    if is_listed(lines, position) or variant.touches(position) {
      any contents: Contents { variant.calls_for(lines, position, contents) }
    }
  }
}

proof fn blocked_row_means_clash(
  report: [Disagreement],
  at: Int,
  variants: [Variant],
  lines: [PartsLine],
  placements: [Placement],
) {
  require 0 <= at < variants.size, variants.all_distinct(variant => variant.name)
  require covers_variant(report, variants[at], lines, placements)
  require every each in report {
    is_true_of_board(each, lines, placements)
      or any variant in variants { is_true_of_variant(each, variant, lines, placements) }
  }

  claim has_blocked_row(report, variants[at].name)
    == any position: Position { variants[at].has_clash(lines, position) }
}

proof fn only_agreement_is_silent(
  report: [Disagreement],
  variants: [Variant],
  lines: [PartsLine],
  placements: [Placement],
) {
  require covers_board(report, lines, placements)
  require every variant in variants { covers_variant(report, variant, lines, placements) }
  require every each in report {
    is_true_of_board(each, lines, placements)
      or any variant in variants { is_true_of_variant(each, variant, lines, placements) }
  }

  claim report.is_empty() == files_agree(lines, placements, variants)
}
