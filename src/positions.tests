fn expand_alone(shorthand: Str) -> Set<Position> {
  var tally = Tally()
  expand(shorthand, edit tally)
}

fn expanded(shorthand: Str) -> Text { expand_alone(shorthand).keys().join(" ") }

fn refusal(shorthand: Str) -> Text {
  _ = expand_alone(shorthand) catch e { return e.reason }
  "accepted"
}

test "a range includes both of its ends" {
  expect expanded("R1-R8") == "R1 R2 R3 R4 R5 R6 R7 R8"
  expect expanded("R9-R11") == "R9 R10 R11"
  expect expanded("R5-R5") == "R5"
  expect expanded("R0-R1") == "R0 R1"
  expect expanded("U1_R1-U1_R2") == "U1_R1 U1_R2"
  expect expanded("R9223372036854775807-R9223372036854775807") == "R9223372036854775807"
}

test "a range may be written in several ways" {
  expect expanded(each("R1-R3", "R1-3", "r1-R3", " R1 - R3 ", "R1–R3")) == "R1 R2 R3"
}

test "leading zeros are kept" {
  expect expanded("R08-R10") == "R08 R09 R10"
  expect expanded("R1 R01") == "R1 R01"
}

test "groups are separated by commas, semicolons or spaces" {
  expect expanded("C1,C2; u3a\nU$1  R1-R2,") == "C1 C2 U3A U$1 R1 R2"
  expect expanded(each("", " , ")) == ""
}

test "a no-break space is a space" {
  expect expanded("C1,\u{a0}C2\u{a0}R1\u{a0}-\u{a0}R3") == "C1 C2 R1 R2 R3"
}

test "a name may begin with a digit, and have a plus" { expect expanded("3v3 BAT+") == "3V3 BAT+" }

test "a position that's named twice counts once" {
  expect expanded("R1-R3, R2-R4, r1") == "R1 R2 R3 R4"
}

test "shorthand that's unclear is refused" {
  expect refusal("R8-R1") == "the range 'R8-R1' runs backward"
  expect refusal("R101-8") == "the range 'R101-8' runs backward"
  expect refusal("R1-C4") == "the ends of the range 'R1-C4' have different prefixes"
  expect refusal("R1-R2-R3") == "the ends of the range 'R1-R2-R3' have different prefixes"
  expect refusal("R01-R8") == "the ends of the range 'R01-R8' have different leading zeros"
  expect refusal("R1-R08") == "the ends of the range 'R1-R08' have different leading zeros"
  expect refusal("R1-R1000001") == "the range 'R1-R1000001' has over 1,000,000 positions"
  expect refusal("R1, 2") == "'2' isn't a position, such as R1"
  expect refusal("1-4") == "'1' isn't a position, such as R1"

  range = each("R1-", "-R1", "U1A-U1D", "R1-R99999999999999999999")
  expect refusal(range) == "'{range}' isn't a range, such as R1-R8"
  name = each("R1..R8", "R1~R8", "+R1", "Ω1")
  expect refusal(name) == "'{name}' isn't a position, such as R1"
}

test "any text is expanded or refused" (shorthand: Text) { _ = refusal(shorthand) }

test "a range has every number between its ends, and no other" (first: u8, more: u8) {
  last = Int(first) + more
  all = expand_alone("R{first}-R{last}")
  expect all.size == Int(more) + 1
  for number in Int(first)..=last { expect all.has("R{number}") }
}

// The claims begin once shorthand is split into groups, so this tries every way to write the
// joints.
table Joint | text: Str {
  comma     | ","
  spaced    | " , "
  semicolon | ";"
  space     | " "
  tab       | "\t"
  new_line  | "\r\n"
  no_break  | "\u{a0}"
  wide      | ",\u{3000}"
}

table Dash | text: Str {
  hyphen   | "-"
  loose    | " - "
  lopsided | "-\t"
  en_dash  | "–"
  loose_en | " – "
  typeset  | "\u{2009}–\u{202f}"
}

type Number = Int where 0 <= it <= 12
data Written { is_resistor: Bool, first: Number, range: (Dash, Number)?, joint: Joint }

test "no group is lost, split or run into the next" (written: List<Written>, lead: Joint?) {
  var shorthand = Text(lead?.text else ""), expected = Set<Text>()
  for it in written {
    prefix = if it.is_resistor { "R" } else { "U1_C" }
    shorthand.add("{prefix}{it.first}")
    expected.add("{prefix}{it.first}")
    if it.range is some((dash, more)) {
      shorthand.add("{dash.text}{prefix}{it.first + more}")
      for step in 1..=more { expected.add("{prefix}{it.first + step}") }
    }

    shorthand.add(it.joint.text)
  }

  expect expand_alone(shorthand).keys() == expected.keys()
}

test "shorthand is refused exactly if it takes the file past a million, counting repeats" (
  written: List<Written>,
) {
  shorthand = written
    .map(it => {
      if it.range is some((_, more)) { "R{it.first}-R{it.first + more}" } else { "R{it.first}" }
    })
    .join(" ")
  count = written.sum(it => if it.range is some((_, more)) { more + 1 } else { 1 })

  var just_enough = Tally { named: 1_000_000 - count }
  expect expand(shorthand, edit just_enough) == expand_alone(shorthand)
  expect expand("R0", edit just_enough) fails BadCell { .. }
  if count > 0 {
    var one_short = Tally { named: 1_000_001 - count }
    expect expand(shorthand, edit one_short) fails BadCell { .. }
  }
}

test "positions sort by their numbers" {
  names: List<Text> = ["R10", "U1B", "R2", "RN1", "C100", "U1A", "U1", "TP"]
  expect names.sorted_by(name => order(name)).join(" ") == "C100 R2 R10 RN1 TP U1 U1A U1B"
}

test "every number in a name counts by its value" {
  expect order("U1_R2") < order("U1_R10")
  expect order("R02") < order("R9")
}

type Letters = r | rn | u
type Width = Int where 1 <= it <= 3
data Piece { letters: Letters, number: Number, width: Width }

fn spelled(pieces: [Piece]) -> Text {
  pieces.map(it => "{it.letters.name.upper_ascii()}{it.number.zero_pad(it.width)}").join("")
}

fn meant(pieces: [Piece]) -> List<(Text, Int)> {
  pieces.map(it => (Text(it.letters.name), Int(it.number)))
}

test "names sort by their letters and numbers in turn, and never tie" (
  common: List<Piece>,
  ends: (List<Piece>, List<Piece>),
) {
  (a, b) = (common + ends.0, common + ends.1)
  (first, second) = (spelled(a), spelled(b))
  if meant(a) != meant(b) {
    expect (order(first) < order(second)) == (meant(a) < meant(b))
  }

  expect (order(first) == order(second)) == (first == second)
}
