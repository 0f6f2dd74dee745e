// A line of the parts list or of the variants file, taken one position at a time.
import ./parts { Contents, PartsLine }
import ./positions { Position }

// One line's claim on one position.
pub data Assignment { position: Position, contents: Contents, line: Int }

pub fn assign(contents: Contents, to: Set<Position>, line: Int) -> List<Assignment> {
  to.map(position => Assignment { position, contents, line })
}

spec fn is_made_by(it: Assignment, line: PartsLine) -> Bool {
  line.positions.has(it.position) and line.contents == it.contents and line.line == it.line
}

// These are all of the lines' claims, and no others.
pub spec fn are_assignments_of(listed: [Assignment], lines: [PartsLine]) -> Bool {
  (every each in listed {
    any line in lines { is_made_by(each, line) }
  })
    and every line in lines {
      every position in line.positions {
        any each in listed {
          each == Assignment { position, contents: line.contents, line: line.line }
        }
      }
    }
}

pub fn of_lines(lines: [PartsLine]) -> List<Assignment> {
  claim are_assignments_of(result, lines)

  // One line never claims a position twice.
  claim every at, later in result {
    every earlier in 0..at {
      if result[earlier].position == later.position {
        any b, line in lines {
          is_made_by(later, line) and any a in 0..b { is_made_by(result[earlier], lines[a]) }
        }
      }
    }
  }

  claim every line in lines {
    every position in line.positions {
      any each in result {
        each == Assignment { position, contents: line.contents, line: line.line }
      }
    }
  }

  // Each line's claims come after those of the lines above it.
  claim every b, line in lines {
    every a in 0..b {
      every position in line.positions {
        if lines[a].positions.has(position) {
          any at, later in result {
            later.position == position
              and later.line == line.line
              and any earlier in 0..at { result[earlier].position == position }
          }
        }
      }
    }
  }

  lines.flat_map(each => assign(each.contents, each.positions, each.line))
}
