// A line of the parts list or of the variants file, taken one position at a time.
import ./parts { Contents, PartsLine }
import ./positions { Position }

// One line's claim on one position.
pub data Assignment { position: Position, contents: Contents, line: Int }

pub fn assign(contents: Contents, to: Set<Position>, line: Int) -> List<Assignment> {
  claim result.all_distinct(each => each.position)

  to.map(position => Assignment { position, contents, line })
}

spec fn is_made_by(it: Assignment, line: PartsLine) -> Bool {
  line.positions.has(it.position) and line.contents == it.contents and line.line == it.line
}

// These are all of the lines' claims, and no others.
pub spec fn are_assignments_of(listed: [Assignment], lines: [PartsLine]) -> Bool {
  (every each in listed {
    any line in lines { is_made_by(each, line) }
  })
    and every line in lines {
      every position in line.positions {
        any each in listed {
          each == Assignment { position, contents: line.contents, line: line.line }
        }
      }
    }
}

// A position only comes up again when a later line names it, so one line never claims it twice.
pub spec fn repeats_come_from_later_lines(listed: [Assignment], lines: [PartsLine]) -> Bool {
  every at, later in listed {
    every earlier in 0..at {
      if listed[earlier].position == later.position {
        any b, line in lines {
          is_made_by(later, line) and any a in 0..b { is_made_by(listed[earlier], lines[a]) }
        }
      }
    }
  }
}

// Each line's claims come after those of the lines above it.
pub spec fn are_in_line_order(listed: [Assignment], lines: [PartsLine]) -> Bool {
  every b, line in lines {
    every a in 0..b {
      every position in line.positions {
        if lines[a].positions.has(position) {
          any at, later in listed {
            later.position == position
              and later.line == line.line
              and any earlier in 0..at { listed[earlier].position == position }
          }
        }
      }
    }
  }
}

pub fn of_lines(lines: [PartsLine]) -> List<Assignment> {
  claim are_assignments_of(result, lines)
  claim repeats_come_from_later_lines(result, lines)
  claim are_in_line_order(result, lines)

  var listed = List<Assignment>()
  for at, line in lines {
    invariant are_assignments_of(listed, lines[..at])
    invariant repeats_come_from_later_lines(listed, lines[..at])
    invariant are_in_line_order(listed, lines[..at])

    listed.append(assign(line.contents, line.positions, line.line))
  }

  listed
}
