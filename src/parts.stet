// The parts list, which says what belongs at each position.
import ./cells { BadCell }
import ./omissions
import ./positions { Position, Tally }
import ./sheet { Format, OpenFile, Row, Sheet }

// What should be at a position. It's `empty` when the part is deliberately left out.
pub type Contents = part(Text) | empty

// How a message names these contents.
pub fn Contents.label(self) -> Str {
  match self {
    :part(name) => name
    :empty => "DNP"
  }
}

pub data PartsLine { line: Int, contents: Contents, quantity: Int, positions: Set<Position> }

const format = Format { required: [:part, :quantity, :positions], optional: [:dnp, :fitted] }

pub fn read(text: Str) -> Sheet<PartsLine> {
  // Each row gives one line, so none can escape the check of its quantity.
  claim if succeeds {
    any OpenFile.rows(file) returned rows {
      file.is_from(text)
        and result.items.size == rows.size
        and every at, line in result.items { line.is_read_from(rows[at]) }
    }
  }

  claim if succeeds { result.items.sum(line => line.positions.size) <= 1_000_000 }

  var tally = Tally()
  sheet.open(text, format).parse_rows(row => {
    line = parse_line(row, edit tally)
    prove line.is_read_from(row)
    line
  })
}

spec fn PartsLine.is_read_from(self, row: Row) -> Bool {
  opaque
  @line == row.line
    and @quantity == value_of_digits(row.cell(:quantity), 10)
    and positions.is_expansion(@positions, row.cell(:positions))
}

fn parse_line(row: Row, edit tally: Tally) -> PartsLine {
  claim if succeeds { result.is_read_from(row) }
  claim if succeeds { result.positions.size <= tally.named - (old tally).named }

  written = row.filled_cell(:quantity)
  quantity = written.parse_digits(10)
    else fail BadCell { reason: "'{written}' isn't a quantity, such as 8" }

  PartsLine {
    line: row.line,
    contents: omissions.contents_of(row),
    quantity,
    positions: positions.expand(row.cell(:positions), edit tally),
  }
}
