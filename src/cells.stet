// What the readers of single cells have in common.

// A cell that can't be understood. Whoever reads the file adds its name and the line's number.
pub data BadCell { reason: Text }
