// Names of positions on a board, and the shorthand for groups of them, such as "R1-R8, R12".
import ./cells { BadCell }

// A name such as R1 or U3A, in capitals.
pub type Position = Text

// A longer range is a slip of the keyboard, and expanding it could use up the machine's memory.
const longest_range = 1_000_000

const digits = ascii_set("0123456789")
const separators = ascii_set(",; \t\r\n")
const name_characters = ascii_set_where(c => c is 'A'..='Z' | '0'..='9' | '_' | '$' | '+')

// Reads the name of one position. It needs a letter, so that "R1, 2" isn't taken for two names.
pub fn parse(text: Str) -> Position {
  name = text.upper_ascii()
  is_name = name.get(0) is some('A'..='Z' | '0'..='9')
    and name.bytes.all(c => name_characters.has(c))
    and name.bytes.any(c => c.is_letter())
  if not is_name {
    fail BadCell { reason: "'{text}' isn't a position, such as R1" }
  }

  name
}

// Returns the distinct positions that the shorthand names, in the order written.
pub fn expand(shorthand: Str) -> Set<Position> {
  var expanded = Set<Position>()
  for group in groups(shorthand) {
    (first, last) = group.cut('-')
    if last is some(end) {
      range = parse_range(first, end)
      for number in range.first..=range.last {
        expanded.put("{range.prefix}{number.zero_pad(range.width)}")
      }
    } else {
      expanded.put(parse(first))
    }
  }

  expanded
}

// Splits shorthand into single names and ranges. A space beside a dash doesn't end a range, and an
// en dash, which word processors put in place of a hyphen, counts as one.
fn groups(shorthand: Str) -> List<Text> {
  tight = shorthand.replace("–", "-").split('-').map(piece => piece.trim()).join("-")
  tight.split_in(separators).filter(group => not group.is_empty()).map(group => Text(group))
}

// The numbers are padded with zeros to `width` digits, as in R01-R12.
type Range { prefix: Text, first: Int, last: Int, width: Int }

// The last name may leave out the prefix, as in R1-8.
fn parse_range(first_name: Str, last_name: Str) -> Range {
  (prefix, first_digits) = split_number(first_name)
  (last_prefix, last_digits) = split_number(last_name)
  written = "{first_name}-{last_name}"
  (some(first), some(last)) = (first_digits.parse_digits(10), last_digits.parse_digits(10))
    else fail BadCell { reason: "'{written}' isn't a range, such as R1-R8" }
  _ = parse(first_name)

  width = first_digits.size
  if not (last_prefix.is_empty() or last_prefix.equals_no_case_ascii(prefix)) {
    fail BadCell { reason: "the ends of the range '{written}' have different prefixes" }
  }

  if last < first {
    fail BadCell { reason: "the range '{written}' runs backward" }
  }

  if last.zero_pad(width) != last_digits {
    fail BadCell { reason: "the ends of the range '{written}' have different leading zeros" }
  }

  if last - first >= longest_range {
    fail BadCell {
      reason: "the range '{written}' has over {longest_range.with_commas()} positions",
    }
  }

  Range { prefix: prefix.upper_ascii(), first, last, width }
}

// Splits a name before the digits that it ends with.
fn split_number(name: Str) -> (Str, Str) {
  start = if name.bytes.find_last_where(c => not c.is_digit()) is some(at) { at + 1 } else { 0 }
  (name[..start], name[start..])
}

// A key that sorts positions as people do, with R2 before R10.
pub fn order(position: Str) -> (Str, Int, Str) {
  start = position.find_in(digits) else position.size
  (position[..start], position.skip(start, digits) - start, position[start..])
}
