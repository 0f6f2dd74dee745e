// Reads the CSV files, whose columns are found by their headings.
import csv
import unicode
import ./cells { BadCell, is_one_of }

// Every column of every input file, with the headings that it may have.
pub table Column | headings: Str {
  part           | "part mpn"
  quantity       | "quantity qty"
  positions      | "positions designators designator references reference"
  position       | "position designator reference ref"
  x              | "x"
  y              | "y"
  units          | "units unit"
  rotation       | "rotation rot"
  side           | "side layer"
  variant        | "variant"
  board          | "board"
  dnp            | "dnp"
}

// What makes a file unreadable, and where.
pub data BadLine { line: Int, reason: Text }

pub type Row { pub readonly line: Int, cells: Map<Column, Text> }

pub fn Row.has(self, column: Column) -> Bool { @cells.has(column) }

// Returns a cell without the spaces around it. An optional column that's missing reads as blank.
pub fn Row.cell(self, column: Column) -> Str {
  if @cells.get(column) is some(cell) { cell } else { "" }
}

pub fn Row.filled_cell(self, column: Column) -> Str {
  cell = @cell(column)
  if cell.is_empty() { fail BadCell { reason: "the {column.name} cell is blank" } }

  cell
}

// Parses each row that isn't blank. Columns that aren't asked for are ignored.
pub fn read<T: Owned>(
  text: Str,
  required: [Column],
  optional: [Column] = [],
  parse: fn(Row) -> T fails BadCell,
) -> List<T> {
  rows = read_rows(text, required, optional) catch csv.ParseError(e) {
    fail BadLine { line: e.line, reason: "{e.kind.message()}" }
  }

  if rows.is_empty() {
    fail BadLine { line: 1, reason: "there are no rows below the headings" }
  }

  rows.map(row => parse(row) catch e { fail BadLine { line: row.line, reason: e.reason } })
}

fn read_rows(text: Str, required: [Column], optional: [Column]) -> List<Row> {
  // Only the headings decide the separator, since a cell may be full of commas.
  var reader = csv.named_reader(text, csv.guess_separator(text.trim_start().cut('\n').0))
  var indexes = Map<Column, Int>()
  for column in required + optional {
    if find_column(reader, column) is some(index) {
      indexes[column] = index
    } else if required.has(column) {
      fail BadLine { line: reader.line, reason: "there's no {column.name} column" }
    }
  }

  var rows = List<Row>()
  while reader.next() {
    if reader.row.all(cell => visible(cell).is_empty()) { continue }
    cells = indexes.map((column, index) => (column, Text(visible(reader.row[index]))))
    rows.push(Row { line: reader.line, cells: Map.of_pairs(cells) })
  }

  rows
}

// Drops the spaces and invisible marks at each end, which come along when text is pasted.
fn visible(cell: Str) -> Str {
  unicode.trim_where(cell, c => c.is_space() or unicode.is_default_ignorable(c))
}

fn find_column(reader: csv.Reader, column: Column) -> Int? {
  var found: Int? = none
  for index, heading in reader.names {
    if not is_one_of(visible(heading), column.headings) { continue }

    if found is some(earlier) {
      both = "'{reader.names[earlier]}' and '{heading}'"
      fail BadLine { line: reader.line, reason: "{both} could each be the {column.name} column" }
    }

    found = index
  }

  found
}
