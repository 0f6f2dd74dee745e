// The ways in which a row can say that its part is deliberately left out: a word in the part, or a
// mark in a column of its own.
import unicode
import ./cells { BadCell, is_one_of }
import ./parts { Contents }
import ./sheet { Row }

// The usual ways to write "do not populate", in a part, as a mark or as a column's heading.
pub const omission_words: [Str] = ["DNP", "DNF", "DNI", "OMIT"]

// What a row of the parts list or of the variants file asks for.
pub fn contents_of(row: Row) -> Contents {
  if is_marked_omitted(row) { :empty } else { parse_contents(row.filled_cell(:part)) }
}

// These and spaces separate a part's words. A hyphen doesn't, since LM-DNI-4 is a real part.
const word_separators = ascii_set(",/()")

// A part's name keeps its case, since 10m and 10M are different resistors.
fn parse_contents(part: Str) -> Contents {
  if part.equals_no_case_ascii("NC") {
    fail BadCell {
      reason: "'{part}' may mean not connected or normally closed, so write DNP or a fuller name",
    }
  }

  words = unicode.words(part).flat_map(piece => piece.split_in(word_separators))
  if words.any(word => is_omission_word(word)) { :empty } else { :part(part) }
}

fn is_omission_word(text: Str) -> Bool {
  omission_words.any(word => word.equals_no_case_ascii(text))
}

// Design tools keep an omitted part's name, and mark its line in a column of their own. The parts
// list, the placement file and the variants file may each have one.
pub fn is_marked_omitted(row: Row) -> Bool {
  if row.has(:fitted) {
    not parse_fitted(row.filled_cell(:fitted))
  } else {
    parse_dnp(row.cell(:dnp))
  }
}

const yes_words = "yes y true 1 x"
const no_words = "no n false 0"

fn parse_dnp(mark: Str) -> Bool {
  if mark.is_empty() or is_one_of(mark, no_words) { return false }
  if is_one_of(mark, yes_words) or is_omission_word(mark) { return true }

  fail BadCell { reason: "'{mark}' in the dnp column isn't yes or no" }
}

fn parse_fitted(mark: Str) -> Bool {
  if is_one_of(mark, yes_words) or mark.equals_no_case_ascii("fitted") { return true }
  if is_one_of(mark, no_words) or mark.equals_no_case_ascii("not fitted") { return false }
  if is_omission_word(mark) { return false }

  fail BadCell { reason: "'{mark}' in the fitted column isn't yes or no" }
}
