import ./sheet { BadLine }

test "each line has its part, its quantity and its expanded positions" {
  expect read("part,quantity,positions\n10k,3,\"R1-R2, R7\"\nscrew,4,\n").items == [
    PartsLine {
      line: 2,
      contents: :part("10k"),
      quantity: 3,
      positions: Set.of(["R1", "R2", "R7"]),
    },
    PartsLine { line: 3, contents: :part("screw"), quantity: 4, positions: Set() },
  ]
}

test "a quantity is a whole number" {
  quantity = each("-1", "1.5", "many", "99999999999999999999")
  expect read("part,quantity,positions\n10k,{quantity},R1\n") fails BadLine { line: 2, .. }
}

test "the columns may have their other headings" {
  positions = each("Designators", "Designator", "References", "Reference")
  expect read("{positions},Qty,MPN\nR1,1,10k\n") == read("part,quantity,positions\n10k,1,R1\n")
}
