// The output folder, which holds the results of just one run.
import io
import ./output
import ./panel { Board }
import ./reconcile { Results }

const report_name = "disagreements.csv"
const list_ending = ".inspection.csv"

pub data WouldReplaceInput { name: Text }

// Every old list goes first, and the report comes before the new ones. So wherever this stops, each
// list in the folder belongs to the report beside it.
pub fn save(folder: Path, results: Results, boards: [Board], inputs: [Path]) {
  io.make_folders(folder)
  _lock = io.lock("{folder}/")
  old_lists = io.list_names(folder).filter(name => name.ends_with(list_ending))

  // The new names count too, since a disk that ignores case may list them under other spellings.
  new_lists = results.outcomes.map(outcome => outcome.variant + list_ending)
  for name in old_lists + new_lists + [report_name] {
    if inputs.any(input => io.is_same_file(input, "{folder}/{name}")) {
      fail WouldReplaceInput { name }
    }
  }

  for name in old_lists { io.remove("{folder}/{name}", durable: false) }
  io.sync(folder)
  io.save("{folder}/{report_name}", output.report(results.disagreements))
  for at, outcome in results.outcomes {
    if outcome.checks is some(checks) {
      io.save_with("{folder}/{new_lists[at]}", add => output.write_list(checks, boards, add))
    }
  }
}
