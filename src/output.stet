// Lays out the inspection lists and the disagreements as CSV.
import csv
import ./disagreements { Disagreement }
import ./inspection { Check }
import ./panel { Board }
import ./reconcile { Results }

// Passes a list to `add` one board at a time. A machine reads it, so each part is written exactly
// as it was given.
pub fn write_list<E>(checks: [Check], boards: [Board], add: fn([u8]) fails E) {
  var out = csv.Writer.for_programs(',', line_ending: :lf)
  out.write_row(["board", "position", "check", "part", "x_mm", "y_mm", "rotation", "side"])
  add(out.take_text())
  for board in boards {
    for check in checks { out.write_row(list_row(check, board)) }
    add(out.take_text())
  }
}

fn list_row(check: Check, board: Board) -> List<Text> {
  (kind, part) = match check.contents {
    :part(name) => ("present", name[..])
    :empty => ("empty", "")
  }

  spot = board.place(check.spot)

  [
    board.name,
    check.position,
    kind,
    part,
    number(spot.x),
    number(spot.y),
    number(spot.rotation),
    spot.side.name,
  ]
}

fn number<D: Decimal>(value: D) -> Text { value.text().without_trailing_zeros() }

// A person reads this, most likely in a spreadsheet, so no cell may run as a formula.
pub fn report(found: [Disagreement]) -> Text {
  var out = csv.Writer.for_people(',', line_ending: :lf)
  out.write_row(["variant", "problem", "position", "file", "line", "detail"])
  for each in found {
    out.write_row([
      each.variant else "",
      each.problem.name,
      each.position else "",
      each.file.name,
      "{each.line}",
      each.detail,
    ])
  }

  out.take_text()
}

// A line for each variant, and then the count of disagreements.
pub fn summary(results: Results, boards: [Board]) -> List<Text> {
  lines = results.outcomes.map(outcome => {
    checks = outcome.checks else return "{outcome.variant}: blocked"
    total = (checks.size * boards.size).with_noun("check", "checks")
    "{outcome.variant}: {total} on {boards.size.with_noun("board", "boards")}"
  })

  lines + [results.disagreements.size.with_noun("disagreement", "disagreements")]
}
