// Reads the CSV files, whose columns are found by their headings.
import csv
import unicode
import ./cells { BadCell }
import ./omissions { omission_words }

// Every column of every input file, with the headings that it may have. Where a format allows them,
// it may also have those that design tools export, which may end with something in round brackets.
pub table Column | plain: [Str]            | exported: [Str] {
  part           | ["part", "mpn"]         | []
  quantity       | ["quantity", "qty"]     | []
  positions      | ["positions", "designators", "designator", "references", "reference"] | []
  position       | ["position", "designator", "reference", "ref"] | []
  x              | ["x"]                   | ["x", "posx", "mid x", "center-x"]
  y              | ["y"]                   | ["y", "posy", "mid y", "center-y"]
  units          | ["units", "unit"]       | []
  rotation       | ["rotation", "rot"]     | []
  side           | ["side", "layer", "tb"] | []
  variant        | ["variant"]             | []
  board          | ["board"]               | []
  dnp            | omission_words          | []
  fitted         | ["fitted", "populate"]  | []
}

fn Column.has_plain_heading(self, cell: Str) -> Bool { is_among(visible(cell), @plain) }

fn Column.has_exported_heading(self, cell: Str) -> Bool {
  is_among(split_brackets(visible(cell)).0, @exported)
}

fn is_among(name: Str, spellings: [Str]) -> Bool {
  spellings.any(spelling => spelling.equals_no_case_ascii(name))
}

// Splits a heading such as "X (mm)" into its name and all that's in its brackets. Brackets that
// don't end the heading stay in its name, which is then no column's.
pub fn split_brackets(heading: Str) -> (Str, Str?) {
  (before, some(rest)) = heading.cut('(') else return (heading, none)
  name = if rest.ends_with(")") { visible(before) } else { heading }
  (name, visible(rest.trim_suffix(")")))
}

// The columns of one kind of file.
pub data Format {
  required: List<Column>,
  optional: List<Column>,
  allows_exported_headings: Bool = false,
}

fn Format.columns(self) -> List<Column> { @required + @optional }

// Returns the index of each heading that could be the column's. A plain one hides exported ones.
fn Format.candidates(self, column: Column, headings: [Text]) -> List<Int> {
  claim every index in result { 0 <= index < headings.size }

  var plain = List<Int>(), exported = List<Int>()
  for index, heading in headings {
    if column.has_plain_heading(heading) {
      plain.push(index)
    } else if @allows_exported_headings and column.has_exported_heading(heading) {
      exported.push(index)
    }
  }

  if plain.is_empty() { exported } else { plain }
}

// What makes a file unreadable, and where.
pub data BadLine { line: Int, reason: Text }

pub type Row { pub readonly line: Int, cells: Map<Column, Text> }

pub fn Row.has(self, column: Column) -> Bool { @cells.has(column) }

// Returns a cell without the spaces around it. An optional column that's missing reads as blank.
pub fn Row.cell(self, column: Column) -> Str {
  if @cells.get(column) is some(cell) { cell } else { "" }
}

pub fn Row.filled_cell(self, column: Column) -> Str {
  cell = @cell(column)
  if cell.is_empty() { fail BadCell { reason: "the {column.name} cell is blank" } }

  cell
}

// What a file holds, and the headings of the columns that weren't read, in the file's order.
pub data Sheet<T> { items: List<T>, ignored: List<Text> }

// A file's row of headings, and the index of each column that was found in it.
pub type Headings { line: Int, cells: List<Text>, indexes: Map<Column, Int> }
  claim every _, index in @indexes { 0 <= index < @cells.size }

pub fn Headings.has(self, column: Column) -> Bool { @indexes.has(column) }

// Returns a heading without the spaces around it. It's blank if the file lacks the column.
pub fn Headings.of(self, column: Column) -> Str {
  if @indexes.get(column) is some(index) { visible(@cells[index]) } else { "" }
}

pub fn Headings.refusal(self, take reason: Text) -> BadLine { BadLine { line: @line, reason } }

fn Headings.ignored(self) -> List<Text> {
  used = @indexes.values()
  var others = List<Text>()
  for index, heading in @cells {
    if not used.has(index) { others.push(visible(heading)) }
  }

  others
}

// A file whose headings have been read, so that a caller can look at them before any row is.
pub type OpenFile { pub readonly headings: Headings, reader: csv.Reader }

pub fn open(text: Str, format: Format) -> OpenFile {
  var reader = csv.reader(text, separator_for(text, format))
  cells = heading_cells(edit reader) catch e { fail bad_line(e) }
  OpenFile { headings: format.find_columns(cells, reader.line), reader }
}

// Parses each row that isn't blank. Columns that the format doesn't have are ignored.
pub fn OpenFile.parse_rows<T: Owned>(self, parse: fn(Row) -> T fails BadCell) -> Sheet<T> {
  rows = @rows() catch e { fail bad_line(e) }
  if rows.is_empty() {
    fail BadLine { line: 1, reason: "there are no rows below the headings" }
  }

  items = rows.map(row => {
    parse(row) catch e { fail BadLine { line: row.line, reason: e.reason } }
  })

  Sheet { items, ignored: @headings.ignored() }
}

// `open` returned this file for that text.
pub spec fn OpenFile.is_from(self, text: Str) -> Bool {
  any open(source, _) returned opened { source == text and identical(opened, self) }
}

fn OpenFile.rows(self) -> List<Row> {
  var reader = copy @reader, rows = List<Row>()
  while next_filled_row(edit reader) {
    if reader.row.size != @headings.cells.size {
      fail csv.ParseError { line: reader.line, kind: :wrong_cell_count }
    }

    cells = @headings.indexes.map((column, index) => (column, Text(visible(reader.row[index]))))
    rows.push(Row { line: reader.line, cells: Map.of_pairs(cells) })
  }

  rows
}

fn bad_line(error: csv.ParseError) -> BadLine {
  BadLine { line: error.line, reason: "{error.kind.message()}" }
}

fn Format.find_columns(self, cells: [Text], line: Int) -> Headings {
  var indexes = Map<Column, Int>()
  for column in @columns() {
    match @candidates(column, cells) {
      [] => if @required.has(column) {
        fail BadLine { line, reason: "there's no {column.name} column" }
      }
      [index] => indexes[column] = index
      [first, second, ..] => {
        both = "'{cells[first]}' and '{cells[second]}'"
        fail BadLine { line, reason: "{both} could each be the {column.name} column" }
      }
    }
  }

  if indexes.get(:dnp) is some(dnp) and indexes.get(:fitted) is some(fitted) {
    both = "'{cells[dnp]}' and '{cells[fitted]}'"
    fail BadLine { line, reason: "{both} could each say which parts are omitted" }
  }

  Headings { line, cells, indexes }
}

const separators: List<csv.Separator> = [',', ';', '\t', '|']

// The separator is the one that finds every required column, and then the most plain headings, so
// an exported heading that's ignored never sways it. Counting cells would go wrong, since any other
// heading or cell may be full of commas.
fn separator_for(text: Str, format: Format) -> csv.Separator {
  separators.max_by(separator => {
    var reader = csv.reader(text, separator)
    cells = heading_cells(edit reader) catch _ { [] }  // Its quotes don't fit.
    has_required = format.required.all(column => not format.candidates(column, cells).is_empty())
    plain = format.columns().count(column => cells.any(cell => column.has_plain_heading(cell)))
    (has_required, plain)
  }) else panic("there are separators")
}

// Moves a new reader to the row of headings, and returns that row.
fn heading_cells(edit reader: csv.Reader) -> List<Text> {
  if next_filled_row(edit reader) { reader.row } else { [] }
}

// Moves to the next row that isn't blank, and returns false if there's none.
fn next_filled_row(edit reader: csv.Reader) -> Bool {
  while reader.next() {
    if reader.row.any(cell => not visible(cell).is_empty()) { return true }
  }

  false
}

// Drops the spaces and invisible marks at each end, which come along when text is pasted.
pub fn visible(cell: Str) -> Str {
  unicode.trim_where(cell, c => c.is_space() or unicode.is_default_ignorable(c))
}
