// Names of positions on a board, and the shorthand for groups of them, such as "R1-R8, R12".
import unicode
import ./cells { BadCell }

// A name such as R1 or U3A, in capitals.
pub type Position = Text

// The most that one file may name. Expanding any number could use up the machine's memory.
const most_positions = 1_000_000

const digits = ascii_set("0123456789")
const separators = ascii_set(",; ")
const name_characters = ascii_set_where(c => c is 'A'..='Z' | '0'..='9' | '_' | '$' | '+')

// Reads the name of one position. It needs a letter, so that "R1, 2" isn't taken for two names.
pub fn parse(text: Str) -> Position {
  claim if succeeds { result == capitals(text) }

  name = text.upper_ascii()
  is_name = name.get(0) is some('A'..='Z' | '0'..='9')
    and name.bytes.all(c => name_characters.has(c))
    and name.bytes.any(c => c.is_letter())
  if not is_name {
    fail BadCell { reason: "'{text}' isn't a position, such as R1" }
  }

  name
}

// How many positions a file has named so far, counting repeats.
pub type Tally { pub readonly named: Int }
  claim 0 <= @named <= most_positions

pub fn Tally.new() -> Tally { Tally { named: 0 } }

fn Tally.add(edit self, count: Size) {
  if count > most_positions - @named {
    fail BadCell {
      reason: "the file names over {most_positions.with_commas()} positions, counting repeats",
    }
  }

  @named += count
}

// Returns the distinct positions that the shorthand names, in the order written. Each range is
// counted before it's expanded, so one that goes over the file's limit costs nothing.
pub fn expand(shorthand: Str, edit tally: Tally) -> Set<Position> {
  claim if succeeds { is_expansion(result, shorthand) }
  claim if succeeds { result.size <= tally.named - (old tally).named }

  var expanded = Set<Position>()
  all = groups(shorthand)
  for done, group in all {
    invariant every position: Position {
      expanded.has(position) == any each in all[..done] { stands_for(each, position) }
    }

    (first, last) = group.cut('-')
    if last is some(end) {
      range = parse_range(first, end)
      tally.add(range.last - range.first + 1)
      spec before = expanded
      for number in range.first..=range.last {
        invariant every position: Position {
          expanded.has(position)
            == (before.has(position) or any n in range.first..number {
              position == range.prefix.bytes + zero_padded(n, range.width)
            })
        }

        invariant expanded.size <= before.size + number - range.first

        expanded.put("{range.prefix}{number.zero_pad(range.width)}")
      }
    } else {
      tally.add(1)
      expanded.put(parse(first))
    }
  }

  expanded
}

pub spec fn is_expansion(expanded: Set<Position>, shorthand: Str) -> Bool {
  every position: Position {
    expanded.has(position) == any group in groups(shorthand) { stands_for(group, position) }
  }
}

// A name stands for itself in capitals. A range stands for its first name's prefix with each number
// from one end to the other, padded as the first is.
spec fn stands_for(group: [u8], position: [u8]) -> Bool {
  (first, after_dash) = group.cut('-')
  last = after_dash else return position == capitals(first)
  (start, last_start) = (number_start(first), number_start(last))
  any number in value_of_digits(first[start..], 10)..=value_of_digits(last[last_start..], 10) {
    position == capitals(first[..start]) + zero_padded(number, first.size - start)
  }
}

// No two numbers of a range give one name, so R1-R8 can't count as fewer than eight.
pub proof fn numbers_stay_distinct(prefix: [u8], a: Int, b: Int, width: Int) {
  claim if prefix + zero_padded(a, width) == prefix + zero_padded(b, width) { a == b }
}

spec fn capitals(name: [u8]) -> [u8] { name.map(c => c.upper_ascii()) }

// Where the digits that a name ends with begin.
spec fn number_start(name: [u8]) -> Int {
  claim 0 <= result <= name.size and (result == 0 or not '0' <= name[result - 1] <= '9')
  claim every at in result..name.size { '0' <= name[at] <= '9' }

  if name.last() is some('0'..='9') { number_start(name[..name.size - 1]) } else { name.size }
}

// Splits shorthand into single names and ranges. A space beside a dash doesn't end a range, and an
// en dash, which word processors put in place of a hyphen, counts as one.
fn groups(shorthand: Str) -> List<Text> {
  spaced = unicode.words(shorthand).join(" ")
  tight = spaced.replace("–", "-").split('-').map(piece => piece.trim()).join("-")
  tight.split_in(separators).filter(group => not group.is_empty()).map(group => Text(group))
}

// The numbers are padded with zeros to `width` digits, as in R01-R12.
type Range { prefix: Text, first: Int, last: Int, width: Int }

// The last name may leave out the prefix, as in R1-8.
fn parse_range(first_name: Str, last_name: Str) -> Range {
  claim if succeeds {
    (start, last_start) = (number_start(first_name), number_start(last_name))
    result.prefix == capitals(first_name.bytes[..start])
      and result.width == first_name.size - start
      and result.first == value_of_digits(first_name.bytes[start..], 10)
      and result.last == value_of_digits(last_name.bytes[last_start..], 10)
      and 0 <= result.first <= result.last
  }

  // The range ends at the name that was written, which may have left out the prefix.
  claim if succeeds {
    end = zero_padded(result.last, result.width)
    last_name == end or capitals(last_name) == result.prefix.bytes + end
  }

  (prefix, first_digits) = split_number(first_name)
  (last_prefix, last_digits) = split_number(last_name)
  written = "{first_name}-{last_name}"
  (some(first), some(last)) = (first_digits.parse_digits(10), last_digits.parse_digits(10))
    else fail BadCell { reason: "'{written}' isn't a range, such as R1-R8" }
  _ = parse(first_name)

  width = first_digits.size
  if not (last_prefix.is_empty() or last_prefix.equals_no_case_ascii(prefix)) {
    fail BadCell { reason: "the ends of the range '{written}' have different prefixes" }
  }

  if last < first {
    fail BadCell { reason: "the range '{written}' runs backward" }
  }

  if last.zero_pad(width) != last_digits {
    fail BadCell { reason: "the ends of the range '{written}' have different leading zeros" }
  }

  if last - first >= most_positions {
    fail BadCell {
      reason: "the range '{written}' has over {most_positions.with_commas()} positions",
    }
  }

  Range { prefix: prefix.upper_ascii(), first, last, width }
}

// Splits a name before the digits that it ends with.
fn split_number(name: Str) -> (Str, Str) {
  claim result.0 == name.bytes[..number_start(name)]
    and result.1 == name.bytes[number_start(name)..]

  start = if name.bytes.find_last_where(c => not c.is_digit()) is some(at) { at + 1 } else { 0 }
  (name[..start], name[start..])
}

// A key that sorts positions as people do, with R2 before R10 and U1_R2 before U1_R10. Each number
// is compared by its length and then its digits, since it may be too long for an Int. The name
// itself settles a tie, as between R01 and R1.
pub fn order(position: Str) -> (List<(Str, Int, Str)>, Str) {
  var pieces = List<(Str, Int, Str)>(), rest = position
  while not rest.is_empty() {
    start = rest.find_in(digits) else rest.size
    (significant, end) = (rest.skip(start, "0"), rest.skip(start, digits))
    pieces.push((rest[..start], end - significant, rest[significant..end]))
    rest = rest[end..]
  }

  (pieces, position)
}
