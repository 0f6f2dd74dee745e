import ./assignments
import ./placements
import ./variants

fn found_in(parts_rows: Str, placement_rows: Str) -> List<Text> {
  lines = parts.read("part,quantity,positions\n{parts_rows}").items
  placed = placements.read("position,x,y,units,rotation,side\n{placement_rows}").items
  layout = Panel { boards: [panel.single_board()], size: none }
  find(lines, assignments.of_lines(lines), placed, layout).map(described)
}

fn described(it: Disagreement) -> Text {
  "{it.file.name}:{it.line} {it.problem.name} {it.position else "-"}: {it.detail}"
}

const r1_and_r2 = "R1,1,0,mm,0,top\nR2,2,0,mm,0,top"

test "files that agree have no disagreements" {
  expect found_in("10k,1,R1\nDNP,1,R2", r1_and_r2) == []
}

test "a quantity has to equal the count of distinct positions" {
  expect found_in("10k,2,R1-R2 R2", r1_and_r2) == []
  expect found_in("10k,3,R1-R2 R2\nscrew,4,", r1_and_r2) == [
    "parts:2 wrong_quantity -: 10k has a quantity of 3 but 2 distinct positions",
    "parts:3 wrong_quantity -: screw has a quantity of 4 but 0 distinct positions",
  ]
  expect found_in("10k,1,R1-R2", r1_and_r2)
    == ["parts:2 wrong_quantity -: 10k has a quantity of 1 but 2 distinct positions"]
}

test "a position on two parts lines is reported" {
  expect found_in("10k,2,R1-R2\n10k,1,R1\n22k,1,R2\nDNP,1,R2", r1_and_r2) == [
    "parts:3 listed_twice R1: 10k here and 10k on line 2",
    "parts:4 conflicting_parts R2: 22k here and 10k on line 2",
    "parts:5 conflicting_parts R2: DNP here and 10k on line 2",
  ]
}

test "a position that only one file has is reported" {
  expect found_in("10k,2,R2-R3\nDNP,1,R4", r1_and_r2) == [
    "parts:2 not_placed R3: 10k has no placement",
    "parts:3 not_placed R4: DNP has no placement",
    "placements:2 not_in_parts R1: no parts line names it",
  ]
}

test "a position on two placement lines is reported" {
  expect found_in("10k,2,R1-R2", "{r1_and_r2}\nR1,0.1,0,cm,0,top\nR2,2,0,mm,180,top") == [
    "placements:4 placed_twice R1: line 2 places it the same way",
    "placements:5 conflicting_placements R2: line 3 places it differently",
  ]
}

test "two positions at one spot are reported, unless they're on different sides" {
  expect found_in("10k,4,R1-R4", "{r1_and_r2}\nR3,1,0,mm,90,top\nR4,2,0,mm,0,bottom")
    == ["placements:4 shared_spot R3: R1 is at the same spot on line 2"]
}

test "each file's disagreements are in order of line, whatever their kind" {
  expect found_in("10k,1,R3\n22k,2,R1", "{r1_and_r2}\nR1,1,0,mm,0,top\nR4,4,0,mm,0,top") == [
    "parts:2 not_placed R3: 10k has no placement",
    "parts:3 wrong_quantity -: 22k has a quantity of 2 but 1 distinct position",
    "placements:3 not_in_parts R2: no parts line names it",
    "placements:4 placed_twice R1: line 2 places it the same way",
    "placements:5 not_in_parts R4: no parts line names it",
  ]
}

test "a third line for a position is compared with the first" {
  expect found_in("10k,2,R1-R2\n22k,1,R1\n22k,1,R1\n10k,1,R1", r1_and_r2) == [
    "parts:3 conflicting_parts R1: 22k here and 10k on line 2",
    "parts:4 conflicting_parts R1: 22k here and 10k on line 2",
    "parts:5 listed_twice R1: 10k here and 10k on line 2",
  ]
}

fn found_in_variant(parts_rows: Str, variant_rows: Str) -> List<Text> {
  lines = parts.read("part,quantity,positions\n{parts_rows}").items
  placed = placements.read("position,x,y,units,rotation,side\n{r1_and_r2}").items
  variant = variants.read("variant,positions,part\n{variant_rows}").items[0]
  listed = assignments.of_lines(lines)
  of_variant(variant, lines, listed, variant.apply(listed), placed).map(described)
}

test "a variant is told which lines block it" {
  expect found_in_variant("10k,2,R1-R2\n22k,1,R2", "a,R1,1k\na,R1,1k\na,R1,DNP") == [
    "parts:3 blocked R2: 22k here and 10k on line 2",
    "variants:4 blocked R1: DNP here and 1k on line 2",
  ]
  expect found_in_variant("10k,2,R1-R2\n22k,1,R2", "a,R2,22k") == []
}

test "a change to a position that another file lacks is reported" {
  expect found_in_variant("10k,1,R1", "a,R1-R3,DNP") == [
    "variants:2 not_in_parts R2: no parts line names it",
    "variants:2 not_in_parts R3: no parts line names it",
    "variants:2 not_placed R3: DNP has no placement",
  ]
}
