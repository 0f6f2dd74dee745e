import ./assignments
import ./parts
import ./placements

// Takes the rows of the two files, and returns each check's position, contents and x.
fn checked(parts_rows: Str, placement_rows: Str) -> List<Text>? {
  lines = parts.read("part,quantity,positions\n{parts_rows}").items
  placed = placements.read("position,x,y,units,rotation\n{placement_rows}").items
  found = try checks(assignments.of_lines(lines), placed)
  found.map(check => {
    contents = if check.contents is :part(name) { name } else { "(empty)" }
    "{check.position} {contents} {check.spot.x.text().without_trailing_zeros()}"
  })
}

test "each position gets its part and its spot, in order" {
  expect checked("10k,2,R9-R10\n1uF,1,C1", "R10,1,0,mm,0\nC1,2,0,mm,0\nR9,3,0,mm,0")
    == ["C1 1uF 2", "R9 10k 3", "R10 10k 1"]
}

test "an omitted part is a check for an empty spot, and a forgotten one isn't" {
  expect checked("DNP,1,R1", "R1,1,0,mm,0\nR2,2,0,mm,0") == ["R1 (empty) 1"]
}

test "two different parts at a position block the list, even if it has no placement" {
  other = each("22k", "10K", "DNP")
  position = each("R1", "R2")
  expect checked("10k,2,R1-R2\n{other},1,{position}", "R1,1,0,mm,0") is none
}

test "the same part or the same spot twice gives one check" {
  expect checked("10k,1,R1\n10k,1,R1", "R1,25.4,0,mm,0\nR1,1,0,in,360") == ["R1 10k 25.4"]
}

test "a position with no spot, or with two, isn't checked" {
  expect checked("10k,3,R1-R3", "R1,1,0,mm,0\nR2,2,0,mm,0\nR2,2,0,mm,90\nR2,2,0,mm,90")
    == ["R1 10k 1"]
}
