import ./assignments
import ./sheet { BadLine }

const heading = "variant,positions,part\n"

// Returns each variant's claims on a board whose R1 and R2 are 10k.
fn applied(rows: Str) -> List<Text> {
  listed = assignments.of_lines(parts.read("part,quantity,positions\n10k,2,R1-R2").items)
  read(heading + rows).items.map(variant => {
    claims = variant.apply(listed).map(each => "{each.position}={each.contents.label()}")
    "{variant.name}: {claims.join(" ")}"
  })
}

test "each variant has only its own changes" {
  expect applied("lite,R1,DNP\nfull,,\nEU-2.1,R1-2,22k\nlite,R2,1k")
    == ["lite: R1=DNP R2=1k", "full: R1=10k R2=10k", "EU-2.1: R1=22k R2=22k"]
}

test "a later change doesn't replace an earlier one" {
  expect applied("a,R1,22k\na,R1,DNP") == ["a: R2=10k R1=22k R1=DNP"]
}

test "half a change is refused" {
  expect read(heading + each("a,R1,", "a,,22k", "a,\",\",22k", ",R1,22k")) fails BadLine {
    line: 2,
    ..,
  }
}

test "a name has to be safe in a file's name" {
  expect read(heading + each("../a", "a/b", ".a", "-a", "a b") + ",,") fails BadLine { line: 2, .. }
  expect read(heading + "lite,,\nLite,,") fails BadLine { line: 3, .. }
}

test "a name may have each of its allowed characters" {
  expect read(heading + "2a_B-c.d,,").items.map(variant => variant.name) == ["2a_B-c.d"]
}

test "a mark in the dnp column omits a variant's part" {
  variants = read("variant,positions,part,dnp\nlite,R1,10k,yes\n").items
  expect variants[0].changes[0].contents == :empty
}

test "a mark with no position is half a change" {
  expect read("variant,positions,part,dnp\nlite,,,yes\n") fails BadLine { line: 2, .. }
  expect read("variant,positions,part,dnp\nfull,,,no\n").items
    == [Variant { name: "full", changes: [] }]
}

test "only a row that declares a variant may leave its fitted cell blank" {
  with_fitted = "variant,positions,part,fitted\n"
  expect read("{with_fitted}full,,,{each("", "yes")}").items
    == [Variant { name: "full", changes: [] }]
  for row in ["a,R1,10k,", "a,R1,,", "a,,,no", "a,,,maybe"] {
    expect read(with_fitted + row) fails BadLine { line: 2, .. }
  }
}
