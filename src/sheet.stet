// Reads the CSV files, whose columns are found by their headings.
import csv
import unicode
import ./cells { BadCell, is_one_of, omission_words }

// Every column of every input file, with the headings that it may have.
pub table Column | headings: Str {
  part           | "part mpn"
  quantity       | "quantity qty"
  positions      | "positions designators designator references reference"
  position       | "position designator reference ref"
  x              | "x"
  y              | "y"
  units          | "units unit"
  rotation       | "rotation rot"
  side           | "side layer tb"
  variant        | "variant"
  board          | "board"
  dnp            | omission_words
  fitted         | "fitted populate"
}

fn Column.has_heading(self, cell: Str) -> Bool { is_one_of(visible(cell), @headings) }

// Whether a file may also have the headings that design tools export for x and y.
pub type Spellings = plain | plain_or_exported

// Each of these may also end with something in round brackets.
const exported_headings: List<(Column, Text)> = [
  (:x, "x"),
  (:x, "posx"),
  (:x, "mid x"),
  (:x, "center-x"),
  (:y, "y"),
  (:y, "posy"),
  (:y, "mid y"),
  (:y, "center-y"),
]

fn Column.has_exported_heading(self, cell: Str) -> Bool {
  heading = visible(cell)
  name = if heading.ends_with(")") { visible(heading.cut('(').0) } else { heading }
  exported_headings.has((self, name.lower_ascii()))
}

// Returns all that's in the round brackets that end an exported heading, if it has any.
pub fn in_brackets(heading: Str) -> Str? { visible((try heading.cut('(').1).trim_suffix(")")) }

// Returns the index of each heading that could be this column's. A plain one hides exported ones.
fn Column.candidates(self, headings: [Text], spellings: Spellings) -> List<Int> {
  var plain = List<Int>(), exported = List<Int>()
  for index, heading in headings {
    if @has_heading(heading) {
      plain.push(index)
    } else if spellings is :plain_or_exported and @has_exported_heading(heading) {
      exported.push(index)
    }
  }

  if plain.is_empty() { exported } else { plain }
}

// What makes a file unreadable, and where.
pub data BadLine { line: Int, reason: Text }

pub type Row { pub readonly line: Int, cells: Map<Column, Text> }

pub fn Row.has(self, column: Column) -> Bool { @cells.has(column) }

// Returns a cell without the spaces around it. An optional column that's missing reads as blank.
pub fn Row.cell(self, column: Column) -> Str {
  if @cells.get(column) is some(cell) { cell } else { "" }
}

pub fn Row.filled_cell(self, column: Column) -> Str {
  cell = @cell(column)
  if cell.is_empty() { fail BadCell { reason: "the {column.name} cell is blank" } }

  cell
}

// What a file holds, and the headings of the columns that weren't read, in the file's order.
pub data Sheet<T> { items: List<T>, ignored: List<Text> }

// Parses each row that isn't blank. Columns that aren't asked for are ignored.
pub fn read<T: Owned>(
  text: Str,
  required: [Column],
  optional: [Column] = [],
  spellings: Spellings = :plain,
  parse: fn(Row) -> T fails BadCell,
) -> Sheet<T> {
  rows = read_rows(text, required, optional, spellings) catch csv.ParseError(e) { fail bad_line(e) }

  if rows.items.is_empty() {
    fail BadLine { line: 1, reason: "there are no rows below the headings" }
  }

  items = rows.items.map(row => {
    parse(row) catch e { fail BadLine { line: row.line, reason: e.reason } }
  })

  Sheet { items, ignored: rows.ignored }
}

// Returns a row whose cells are the headings of the columns that `read` would use.
pub fn read_headings(
  text: Str,
  required: [Column],
  optional: [Column],
  spellings: Spellings,
) -> Row {
  var reader = csv.reader(text, separator_for(text, required, optional, spellings))
  indexes = find_columns(edit reader, required, optional, spellings) catch csv.ParseError(e) {
    fail bad_line(e)
  }

  current_row(reader, indexes)
}

fn bad_line(error: csv.ParseError) -> BadLine {
  BadLine { line: error.line, reason: "{error.kind.message()}" }
}

fn read_rows(
  text: Str,
  required: [Column],
  optional: [Column],
  spellings: Spellings,
) -> Sheet<Row> {
  var reader = csv.reader(text, separator_for(text, required, optional, spellings))
  indexes = find_columns(edit reader, required, optional, spellings)
  ignored = other_headings(reader.row, indexes.values())
  width = reader.row.size
  var rows = List<Row>()
  while next_filled_row(edit reader) {
    if reader.row.size != width {
      fail csv.ParseError { line: reader.line, kind: :wrong_cell_count }
    }

    rows.push(current_row(reader, indexes))
  }

  Sheet { items: rows, ignored }
}

fn other_headings(headings: [Text], used: [Int]) -> List<Text> {
  var others = List<Text>()
  for index, heading in headings {
    if not used.has(index) { others.push(visible(heading)) }
  }

  others
}

fn current_row(reader: csv.Reader, indexes: Map<Column, Int>) -> Row {
  cells = indexes.map((column, index) => (column, Text(visible(reader.row[index]))))
  Row { line: reader.line, cells: Map.of_pairs(cells) }
}

// Moves to the row of headings, and returns the index of each column that it has.
fn find_columns(
  edit reader: csv.Reader,
  required: [Column],
  optional: [Column],
  spellings: Spellings,
) -> Map<Column, Int> {
  headings: List<Text> = if next_filled_row(edit reader) { reader.row } else { [] }
  var indexes = Map<Column, Int>()
  for column in required + optional {
    if find_column(headings, reader.line, column, spellings) is some(index) {
      indexes[column] = index
    } else if required.has(column) {
      fail BadLine { line: reader.line, reason: "there's no {column.name} column" }
    }
  }

  if indexes.get(:dnp) is some(dnp) and indexes.get(:fitted) is some(fitted) {
    both = "'{headings[dnp]}' and '{headings[fitted]}'"
    fail BadLine { line: reader.line, reason: "{both} could each say which parts are omitted" }
  }

  indexes
}

const separators: List<csv.Separator> = [',', ';', '\t', '|']

// The separator is the one that finds every required column, and then the most plain headings, so
// an exported heading that's ignored never sways it. Counting cells would go wrong, since any other
// heading or cell may be full of commas.
fn separator_for(
  text: Str,
  required: [Column],
  optional: [Column],
  spellings: Spellings,
) -> csv.Separator {
  separators.max_by(separator => {
    var reader = csv.reader(text, separator)
    has_headings = next_filled_row(edit reader) catch _ { false }  // Its quotes don't fit.
    headings: List<Text> = if has_headings { reader.row } else { [] }
    has_required = required.all(column => not column.candidates(headings, spellings).is_empty())
    plain = (required + optional).count(column => headings.any(cell => column.has_heading(cell)))
    (has_required, plain)
  }) else panic("there are separators")
}

// Moves to the next row that isn't blank, and returns false if there's none.
fn next_filled_row(edit reader: csv.Reader) -> Bool {
  while reader.next() {
    if reader.row.any(cell => not visible(cell).is_empty()) { return true }
  }

  false
}

// Drops the spaces and invisible marks at each end, which come along when text is pasted.
pub fn visible(cell: Str) -> Str {
  unicode.trim_where(cell, c => c.is_space() or unicode.is_default_ignorable(c))
}

fn find_column(headings: [Text], line: Int, column: Column, spellings: Spellings) -> Int? {
  found = column.candidates(headings, spellings)
  if found is [first, second, ..] {
    both = "'{headings[first]}' and '{headings[second]}'"
    fail BadLine { line, reason: "{both} could each be the {column.name} column" }
  }

  found.first()
}
