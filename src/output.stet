// Lays out the inspection lists and the disagreements as CSV.
import csv
import ./disagreements { Disagreement }
import ./inspection { Check }
import ./reconcile { Results }

// A machine reads this, so each part is written exactly as it was given.
pub fn list(checks: [Check]) -> Text {
  var out = csv.Writer.for_programs(',', line_ending: :lf)
  out.write_row(["position", "check", "part", "x_mm", "y_mm", "rotation", "side"])
  for check in checks {
    (kind, part) = match check.contents {
      :part(name) => ("present", name[..])
      :empty => ("empty", "")
    }

    out.write_row([
      check.position,
      kind,
      part,
      check.spot.x.text().without_trailing_zeros(),
      check.spot.y.text().without_trailing_zeros(),
      check.spot.rotation.text().without_trailing_zeros(),
      check.spot.side.name,
    ])
  }

  out.take_text()
}

// A person reads this, most likely in a spreadsheet, so no cell may run as a formula.
pub fn report(found: [Disagreement]) -> Text {
  var out = csv.Writer.for_people(',', line_ending: :lf)
  out.write_row(["variant", "problem", "position", "file", "line", "detail"])
  for each in found {
    out.write_row([
      each.variant else "",
      each.problem.name,
      each.position else "",
      each.file.name,
      "{each.line}",
      each.detail,
    ])
  }

  out.take_text()
}

// A line for each variant, and then the count of disagreements.
pub fn summary(results: Results) -> List<Text> {
  lines = results.outcomes.map(outcome => {
    checks = outcome.checks else return "{outcome.variant}: blocked"
    "{outcome.variant}: {checks.size.with_noun("check", "checks")}"
  })

  lines + [results.disagreements.size.with_noun("disagreement", "disagreements")]
}
