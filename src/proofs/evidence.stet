// Why joining and sorting rows loses nothing that they cover.
part of evidence

// What some rows cover is still covered in a longer report, in any order.
pub proof fn more_rows_cover(
  rows: [Disagreement],
  report: [Disagreement],
  lines: [PartsLine],
  placements: [Placement],
  panel: Panel,
) {
  require every it in rows { report.has(it) }

  claim if covers_quantities(rows, lines) { covers_quantities(report, lines) }
  claim if covers_unplaced(rows, lines, placements) { covers_unplaced(report, lines, placements) }
  claim if covers_unlisted(rows, lines, placements) { covers_unlisted(report, lines, placements) }
  claim if covers_repeated_parts(rows, lines) { covers_repeated_parts(report, lines) }
  claim if covers_repeated_placements(rows, placements) {
    covers_repeated_placements(report, placements)
  }

  claim if covers_shared_spots(rows, placements) { covers_shared_spots(report, placements) }
  claim if covers_omitted_placements(rows, lines, placements) {
    covers_omitted_placements(report, lines, placements)
  }

  claim if covers_off_panel(rows, placements, panel) { covers_off_panel(report, placements, panel) }
}

// Rows that each cover one kind of disagreement cover the board once they're joined.
pub proof fn kinds_cover_board(
  miscounted: [Disagreement],
  relisted: [Disagreement],
  missing: [Disagreement],
  extra: [Disagreement],
  doubled: [Disagreement],
  crowded: [Disagreement],
  omitted: [Disagreement],
  outside: [Disagreement],
  lines: [PartsLine],
  placements: [Placement],
  panel: Panel,
) {
  require covers_quantities(miscounted, lines), covers_repeated_parts(relisted, lines)
  require covers_unplaced(missing, lines, placements), covers_unlisted(extra, lines, placements)
  require covers_repeated_placements(doubled, placements), covers_shared_spots(crowded, placements)
  require covers_omitted_placements(omitted, lines, placements)
  require covers_off_panel(outside, placements, panel)

  claim covers_board(
    miscounted + relisted + missing + extra + doubled + crowded + omitted + outside,
    lines,
    placements,
    panel,
  )
}

pub proof fn more_rows_cover_variant(
  rows: [Disagreement],
  report: [Disagreement],
  variant: Variant,
  lines: [PartsLine],
  placements: [Placement],
) {
  require every it in rows { report.has(it) }

  claim if covers_variant(rows, variant, lines, placements) {
    covers_variant(report, variant, lines, placements)
  }

  claim if covers_filled_spots(rows, variant, lines, placements) {
    covers_filled_spots(report, variant, lines, placements)
  }
}
