// Why joining and sorting rows loses nothing that they cover.
part of evidence

// What some rows cover is still covered in a longer report, in any order.
pub proof fn more_rows_cover(
  rows: [Disagreement],
  report: [Disagreement],
  lines: [PartsLine],
  placements: [Placement],
  panel: Panel,
) {
  require every it in rows { report.has(it) }

  claim if covers_quantities(rows, lines) { covers_quantities(report, lines) }
  claim if covers_unplaced(rows, lines, placements) { covers_unplaced(report, lines, placements) }
  claim if covers_unlisted(rows, lines, placements) { covers_unlisted(report, lines, placements) }
  claim if covers_repeated_parts(rows, lines) { covers_repeated_parts(report, lines) }
  claim if covers_repeated_placements(rows, placements) {
    covers_repeated_placements(report, placements)
  }

  claim if covers_shared_spots(rows, placements) { covers_shared_spots(report, placements) }
  claim if covers_omitted_placements(rows, lines, placements) {
    covers_omitted_placements(report, lines, placements)
  }

  claim if covers_off_panel(rows, placements, panel) { covers_off_panel(report, placements, panel) }
}

// Rows that each cover one kind of disagreement cover the board once they're joined.
pub proof fn kinds_cover_board(
  wrong_quantity: [Disagreement],
  repeated_parts: [Disagreement],
  not_placed: [Disagreement],
  not_in_parts: [Disagreement],
  repeated_placements: [Disagreement],
  shared_spot: [Disagreement],
  omitted_in_placements: [Disagreement],
  off_panel: [Disagreement],
  lines: [PartsLine],
  placements: [Placement],
  panel: Panel,
) {
  require covers_quantities(wrong_quantity, lines), covers_repeated_parts(repeated_parts, lines)
  require covers_unplaced(not_placed, lines, placements),
    covers_unlisted(not_in_parts, lines, placements)
  require covers_repeated_placements(repeated_placements, placements),
    covers_shared_spots(shared_spot, placements)
  require covers_omitted_placements(omitted_in_placements, lines, placements)
  require covers_off_panel(off_panel, placements, panel)

  claim covers_board(
    wrong_quantity
      + repeated_parts
      + not_placed
      + not_in_parts
      + repeated_placements
      + shared_spot
      + omitted_in_placements
      + off_panel,
    lines,
    placements,
    panel,
  )
}

pub proof fn more_rows_cover_variant(
  rows: [Disagreement],
  report: [Disagreement],
  variant: Variant,
  lines: [PartsLine],
  placements: [Placement],
) {
  require every it in rows { report.has(it) }

  claim if covers_variant(rows, variant, lines, placements) {
    covers_variant(report, variant, lines, placements)
  }

  claim if covers_filled_spots(rows, variant, lines, placements) {
    covers_filled_spots(report, variant, lines, placements)
  }
}
