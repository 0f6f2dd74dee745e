import ./sheet { BadLine }

test "each line has its part, its quantity and its expanded positions" {
  expect read("part,quantity,positions\n10k,3,\"R1-R2, R7\"\nscrew,4,\n") == [
    PartsLine {
      line: 2,
      contents: :part("10k"),
      quantity: 3,
      positions: Set.of(["R1", "R2", "R7"]),
    },
    PartsLine { line: 3, contents: :part("screw"), quantity: 4, positions: Set() },
  ]
}

test "only the words for an omission mean an empty spot" {
  expect parse_contents(each("DNP", "dnp", "DNF", "DNI", "omit")) == :empty
  expect parse_contents("DNP100") == :part("DNP100")
}

test "a quantity is a whole number" {
  quantity = each("-1", "1.5", "many", "99999999999999999999")
  expect read("part,quantity,positions\n10k,{quantity},R1\n") fails BadLine { line: 2, .. }
}

test "a blank part isn't taken for an omission" {
  expect read("part,quantity,positions\n,1,R1\n") fails BadLine { line: 2, .. }
}

test "a mark in the dnp column omits the line's part" {
  heading = "part,quantity,positions,DNP\n"
  expect read("{heading}{each("10k", "")},1,R1,{each("DNP", "Yes", "x")}")[0].contents == :empty
  expect read("{heading}10k,1,R1,{each("", "no", "0")}")[0].contents == :part("10k")
  expect read("{heading}10k,1,R1,maybe") fails BadLine { line: 2, .. }
}

test "each mark in the dnp column means yes or no" {
  expect is_marked_omitted(each("yes", "Y", "true", "1", "X", "DNP", "DNF", "DNI", "omit"))
  expect not is_marked_omitted(each("", "no", "N", "false", "0"))
}

test "the columns may have their other headings" {
  positions = each("Designators", "Designator", "References", "Reference")
  expect read("{positions},Qty,MPN\nR1,1,10k\n") == read("part,quantity,positions\n10k,1,R1\n")
}

test "the dnp column may be headed by any word for an omission" {
  heading = "part,quantity,positions,{each("DNF", "DNI", "Omit")}\n"
  expect read("{heading}10k,1,R1,yes")[0].contents == :empty
}
