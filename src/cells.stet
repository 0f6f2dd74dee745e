// What the readers of single cells have in common.

// A cell that can't be understood. Whoever reads the file adds its name and the line's number.
pub data BadCell { reason: Text }

// Says whether `text` is one of the words in `spellings`, in capitals or not.
pub fn is_one_of(text: Str, spellings: Str) -> Bool {
  spellings.words().any(word => word.equals_no_case_ascii(text))
}
