// Lays out the inspection lists and the disagreements as CSV.
import csv
import ./disagreements { Disagreement }
import ./inspection { Check }
import ./panel { Board, PanelSpot }
import ./reconcile { Results }
import ./views { View }

// Passes a list to `add` one board at a time. A machine reads it, so each part is written exactly
// as it was given.
pub fn write_list<E>(checks: [Check], boards: [Board], view: View, add: fn([u8]) fails E) {
  // After the headings, each board in turn gets a row for every check that's in view.
  claim before pass_on(piece, _) {
    done = pass_on.calls.size
    done == 0 or (done <= boards.size and piece == rows_for(checks, boards[done - 1], view))
  }

  claim if succeeds { pass_on.calls.size == 1 + boards.size }

  var out = csv.Writer.for_programs(',', line_ending: :lf)
  out.write_row(["board", "position", "check", "part", "x_mm", "y_mm", "rotation", "side"])
  pass_on(out.take_text(), add)
  for done, board in boards {
    invariant pass_on.calls.size == 1 + done
    invariant out.pending_text() == "" and is_plain(out)

    for at, check in checks {
      invariant out.pending_text() == rows_for(checks[..at], board, view) and is_plain(out)

      if view.locate(board, check.spot) is some(spot) {
        out.write_row(list_row(check, board, spot))
      }
    }

    pass_on(out.take_text(), add)
  }
}

// A claim can count this function's calls, which it can't do for a parameter's.
fn pass_on<E>(piece: Str, add: fn([u8]) fails E) { add(piece) }

spec fn is_plain(out: csv.Writer) -> Bool {
  not out.escapes_formulas() and out.separator_byte() == ',' and out.row_ending() is :lf
}

spec fn rows_for(checks: [Check], board: Board, view: View) -> [u8] {
  checks.flat_map(check => {
    if view.locate(board, check.spot) is some(spot) { row_for(check, board, spot) } else { [] }
  })
}

spec fn row_for(check: Check, board: Board, spot: PanelSpot) -> [u8] {
  (kind, part): (Text, Text) = if check.contents is :part(name) {
    ("present", name)
  } else {
    ("empty", "")
  }

  cells: List<Text> = [
    board.name,
    check.position,
    kind,
    part,
    number(spot.x),
    number(spot.y),
    number(spot.rotation),
    spot.side.name,
  ]
  csv.format_row(cells, 8, ',') + "\n"
}

fn list_row(check: Check, board: Board, spot: PanelSpot) -> List<Text> {
  claim result.size == 8 and csv.format_row(result, 8, ',') + "\n" == row_for(check, board, spot)

  (kind, part) = match check.contents {
    :part(name) => ("present", name[..])
    :empty => ("empty", "")
  }

  [
    board.name,
    check.position,
    kind,
    part,
    number(spot.x),
    number(spot.y),
    number(spot.rotation),
    spot.side.name,
  ]
}

fn number<D: Decimal>(value: D) -> Text { value.text().without_trailing_zeros() }

// Without this, a spreadsheet may show a part such as 10µF wrongly.
const byte_order_mark = "\u{feff}"

// A person reads this, most likely in a spreadsheet, so no cell may run as a formula.
pub fn report(found: [Disagreement]) -> Text {
  // After the headings, each disagreement in turn gets a row.
  claim before csv.Writer.write_row(_, cells) {
    done = csv.Writer.write_row.calls.size
    done == 0 or (done <= found.size and is_row_of(cells, found[done - 1]))
  }

  claim csv.Writer.write_row.calls.size == 1 + found.size

  // The result is the mark, and the writer's text once it has them all.
  claim before csv.Writer.take_text(_) {
    csv.Writer.write_row.calls.size == 1 + found.size and not csv.Writer.take_text called
  }

  claim any csv.Writer.take_text(_) returned text { result == byte_order_mark.bytes + text.bytes }

  var out = csv.Writer.for_people(',', line_ending: :lf)
  out.write_row(["variant", "problem", "position", "file", "line", "detail"])
  for each in found {
    out.write_row([
      each.variant else "",
      each.problem.name,
      each.position else "",
      each.file.name,
      "{each.line}",
      each.detail,
    ])
  }

  byte_order_mark + out.take_text()
}

spec fn is_row_of(cells: [Text], it: Disagreement) -> Bool {
  [variant, problem, position, file, line, detail] = cells else return false
  variant == (it.variant else "")
    and problem == it.problem.name
    and position == (it.position else "")
    and file == it.file.name
    and line == signed_decimal(it.line)
    and detail == it.detail
}

// A line for each list and each blocked variant, and then the count of disagreements.
pub fn summary(results: Results, boards: [Board], views: [View]) -> List<Text> {
  var lines = List<Text>()
  for outcome in results.outcomes {
    if outcome.checks is some(checks) {
      lines.append(views.map(view => list_summary(outcome.variant, checks, boards, view)))
    } else {
      lines.push("{outcome.variant}: blocked")
    }
  }

  lines + [results.disagreements.size.with_noun("disagreement", "disagreements")]
}

fn list_summary(variant: Text, checks: [Check], boards: [Board], view: View) -> Text {
  title = if view.side() is some(side) { "{variant} {side.name}" } else { variant }
  total = boards.sum(board => checks.count(check => view.locate(board, check.spot) is not none))
  "{title}: {total.with_noun("check", "checks")} on {boards.size.with_noun("board", "boards")}"
}
