import ./sheet { BadLine }
import ./variants

test "only the words for an omission mean an empty spot" {
  expect parse_contents(each("DNP", "dnp", "DNF", "DNI", "omit")) == :empty
  expect parse_contents("DNP100") == :part("DNP100")
}

test "a blank part isn't taken for an omission" {
  expect parts.read("part,quantity,positions\n,1,R1\n") fails BadLine { line: 2, .. }
}

test "a mark in the dnp column omits the line's part" {
  heading = "part,quantity,positions,DNP\n"
  expect parts.read("{heading}{each("10k", "")},1,R1,{each("DNP", "Yes", "x")}").items[0].contents
    == :empty
  expect parts.read("{heading}10k,1,R1,{each("", "no", "0")}").items[0].contents == :part("10k")
  expect parts.read("{heading}10k,1,R1,maybe") fails BadLine { line: 2, .. }
}

test "each mark in the dnp column means yes or no" {
  expect parse_dnp(each("yes", "Y", "true", "1", "X", "DNP", "DNF", "DNI", "omit"))
  expect not parse_dnp(each("", "no", "N", "false", "0"))
}

test "the dnp column may be headed by any word for an omission" {
  heading = "part,quantity,positions,{each("DNF", "DNI", "Omit")}\n"
  expect parts.read("{heading}10k,1,R1,yes").items[0].contents == :empty
}

test "a file can't have both kinds of column, even if they agree" {
  (dnp, fitted) = (each("dnp", "Omit"), each("Fitted", "Populate"))
  file = "\nvariant,quantity,positions,part,{dnp},{fitted}\na,1,R1,10k,no,yes"
  refusal = "'{dnp}' and '{fitted}' could each say which parts are omitted"
  expect parts.read(file) fails BadLine { line: 2, reason } and reason == refusal
  expect variants.read(file) fails BadLine { line: 2, .. }
}

table Word    | text: Str  | omits: Bool {
  value       | "10k"      | false
  dnp         | "DNP"      | true
  dnf         | "dnf"      | true
  dni         | "Dni"      | true
  omit        | "OMIT"     | true
  nc          | "Nc"       | false
  hyphenated  | "LM-DNI-4" | false
  longer      | "DNP100"   | false
  underscored | "10k_DNP"  | false
  bracketed   | "[DNP]"    | false
  punctuated  | "1;DNP"    | false
}

table Gap  | text: Str {
  space    | " "
  no_break | "\u{a0}"
  comma    | ","
  slash    | "/"
  opening  | "("
  closing  | ")"
}

type Meaning = fitted | omitted | refused

table Mark   | text: Str    | under_dnp: Meaning | under_fitted: Meaning {
  blank      | ""           | :fitted            | :refused
  yes        | "Yes"        | :omitted           | :fitted
  y          | "y"          | :omitted           | :fitted
  is_true    | "TRUE"       | :omitted           | :fitted
  one        | "1"          | :omitted           | :fitted
  x          | "X"          | :omitted           | :fitted
  no         | "NO"         | :fitted            | :omitted
  n          | "n"          | :fitted            | :omitted
  is_false   | "False"      | :fitted            | :omitted
  zero       | "0"          | :fitted            | :omitted
  dnp        | "dnp"        | :omitted           | :omitted
  dnf        | "DNF"        | :omitted           | :omitted
  dni        | "DNI"        | :omitted           | :omitted
  omit       | "Omit"       | :omitted           | :omitted
  fitted     | "FITTED"     | :refused           | :fitted
  not_fitted | "Not Fitted" | :refused           | :omitted
  half       | "not"        | :refused           | :refused
  unknown    | "maybe"      | :refused           | :refused
}

type Heading = note | dnp | fitted | populate

test "either file reads a row as fitted or omitted, or refuses it, by its words and its mark" (
  first: Word,
  more: ((Gap, Word)?, (Gap, Word)?),
) {
  rest = [more.0, more.1].filter_map(it => it)
  part = first.text + rest.map(((gap, word)) => gap.text + word.text).join("")
  has_omission_word = first.omits or rest.any(((_, word)) => word.omits)
  for heading in Heading.all {
    for mark in Mark.all {
      meaning: Meaning = match heading {
        :note => :fitted
        :dnp => mark.under_dnp
        :fitted | :populate => mark.under_fitted
      }

      expected: Contents? = match meaning {
        :refused => none
        :omitted => :empty
        :fitted if has_omission_word => :empty
        :fitted if part == Word.nc.text => none
        :fitted => :part(part)
      }

      // With all of these columns, it's both a parts list and a variants file.
      file = "variant,quantity,positions,part,{heading.name}\na,1,R1,\"{part}\",{mark.text}"
      if expected is some(contents) {
        expect parts.read(file).items[0].contents == contents
        expect variants.read(file).items[0].changes[0].contents == contents
      } else {
        expect parts.read(file) fails BadLine { line: 2, .. }
        expect variants.read(file) fails BadLine { line: 2, .. }
      }
    }
  }
}
