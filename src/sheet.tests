fn parts_in(text: Str) -> List<Text> {
  open(text, Format { required: [:part], optional: [:quantity] })
    .parse_rows(row => { "{row.line}:{row.filled_cell(:part)}:{row.cell(:quantity)}" }).items
}

fn refusal(text: Str) -> Text {
  _ = parts_in(text) catch e { return "{e.line}: {e.reason}" }
  "accepted"
}

test "columns are found by heading, and others are ignored" {
  expect parts_in("\u{feff}Note, QTY ,Part\r\nx,2, 10k \r\n") == ["2:10k:2"]
  expect parts_in("part\n10k\n") == ["2:10k:"]
}

test "the headings decide the separator" {
  separator = each(";", "\t", "|")
  expect parts_in("part{separator}qty\na,b,c{separator}1\n") == ["2:a,b,c:1"]
}

test "blank rows are skipped, and lines keep their numbers" {
  expect parts_in("part,note\n\n , \na,\"two\nlines\"\nb,\n") == ["4:a:", "6:b:"]
}

test "a file that's unclear is refused" {
  expect refusal("") == "1: there's no part column"
  expect refusal("qty\n1\n") == "1: there's no part column"
  expect refusal("part\n") == "1: there are no rows below the headings"
  expect refusal("Part,MPN\na,b\n") == "1: 'Part' and 'MPN' could each be the part column"
  expect refusal("part,qty\na,1\n,2\n") == "3: the part cell is blank"
  expect refusal("part,qty\n\"a,1\n") == "2: a quote isn't closed"
  expect refusal("part,part\na,b\n") == "1: 'part' and 'part' could each be the part column"
  expect refusal("part,qty\n{each("a,1,2", "a")}\n")
    == "2: a row has a different number of cells than the header"
}

test "a row with too few cells is named before a bad cell above it" {
  expect refusal("part,qty\n,1\na\n") == "3: a row has a different number of cells than the header"
}

test "any text is read or refused" (text: Text) { _ = refusal(each("", "part,qty\n") + text) }

// Otherwise a pasted "DNP" with a no-break space would be checked for as a part.
test "any kind of space around a cell is dropped" {
  expect parts_in("part\n\u{a0}DNP\u{2009}\n") == ["2:DNP:"]
}

// What comes along unseen when text is pasted from a web page, a PDF or another file.
table Unseen       | text: Str {
  space            | " "
  no_break         | "\u{a0}"
  thin             | "\u{2009}"
  narrow_no_break  | "\u{202f}"
  ideographic      | "\u{3000}"
  soft_hyphen      | "\u{ad}"
  zero_width       | "\u{200b}"
  left_to_right    | "\u{200e}"
  end_of_direction | "\u{202c}"
  word_joiner      | "\u{2060}"
  byte_order_mark  | "\u{feff}"
}

data Padding { before: List<Unseen>, after: List<Unseen> }

fn Padding.around(self, text: Str) -> Text {
  @before.map(it => it.text).join("") + text + @after.map(it => it.text).join("")
}

test "what can't be seen around a heading or a cell makes no difference" (pads: [Padding; 8]) {
  cells = ["qty", "part", "", "", "2", "10 µF", "", "DNP"]
  rows = [0, 2, 4, 6].map(at => "{pads[at].around(cells[at])},{pads[at + 1].around(cells[at + 1])}")
  expect parts_in(rows.join("\n")) == ["3:10 µF:2", "4:DNP:"]
}

test "a column that's ignored can't get a file refused" {
  expect parts_in("part,note,note\n10k,a,b\n") == ["2:10k:"]
  expect parts_in("part;size, l, w, h\n10k;1\n") == ["2:10k:"]
  expect parts_in("\"supplier\nnumber\";part\n1;10k\n") == ["3:10k:"]
}

test "a blank row can't get a file refused" {
  expect parts_in("part,qty\n10k,1\n  \n") == ["2:10k:1"]
  expect parts_in(each(";\n", " \n", "\u{feff}\n") + "part;qty\n10k;1\n") == ["3:10k:1"]
}

table Between | text: Str {
  comma       | ","
  semicolon   | ";"
  tab         | "\t"
  bar         | "|"
}

// The text of a heading or a cell that the reader wasn't asked for.
table Clutter | text: Str {
  nothing     | ""
  word        | "note"
  commas      | "l, w, h, mass"
  semicolons  | "a;b;c;d"
  tabs        | "a\tb\tc\td"
  bars        | "a|b|c|d"
  quote       | "0.1\" pitch"
  two_lines   | "supplier\nnumber"
}

data Ignored { heading: Clutter, cell: Clutter }
type Width = Int where 1 <= it <= 5

data Layout {
  between: Between,
  has_mark: Bool,
  is_crlf: Bool,
  ignored: [List<Ignored>; 3],  // before, between and after the two columns that are read
  blanks: [List<Width>; 3],     // before, between and after the headings and the row
}

// Quotes only the cells that need it, as a spreadsheet does.
fn Layout.row(self, cells: [Text]) -> Text {
  written = cells.map(cell => {
    needs_quotes = cell.contains(@between.text) or cell.has('"') or cell.has('\n')
    if needs_quotes { "\"{cell.replace("\"", "\"\"")}\"" } else { cell }
  })

  written.join(@between.text) + if @is_crlf { "\r\n" } else { "\n" }
}

fn Layout.among_ignored(self, first: Str, second: Str, pick: fn(Ignored) -> Clutter) -> Text {
  others = @ignored.map(columns => columns.map(it => Text(pick(it).text)))
  @row(others[0] + [Text(first)] + others[1] + [Text(second)] + others[2])
}

fn Layout.blank_rows(self, at: Int) -> Text {
  @blanks[at].map(width => @row(List.filled(width, Text(" ")))).join("")
}

test "a file reads the same whatever its separator, other columns and blank rows" (it: Layout) {
  above = Text(if it.has_mark { "\u{feff}" } else { "" })
    + it.blank_rows(0)
    + it.among_ignored("qty", "part", column => column.heading)
    + it.blank_rows(1)
  text = above + it.among_ignored("2", "a,b;c|d", column => column.cell) + it.blank_rows(2)
  expect parts_in(text) == ["{above.count("\n") + 1}:a,b;c|d:2"]
}
