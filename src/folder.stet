// The output folder, which holds the results of just one run.
import io
import ./inspection { Check }
import ./output
import ./panel { Board }
import ./reconcile { Results }
import ./views { View }

const report_name = "disagreements.csv"
const list_ending = ".inspection.csv"

pub data WouldReplaceInput { name: Text }

// Every old list goes first, and the report comes before the new ones. So wherever this stops, each
// list in the folder belongs to the report beside it.
pub fn save(folder: Path, results: Results, boards: [Board], views: [View], inputs: [Path]) {
  // No input is ever removed or replaced.
  claim before io.remove(path, _) { is_no_input(path, inputs) }
  claim before io.save(path, _, _) { is_no_input(path, inputs) }
  claim before io.save_with(path, _, _) { is_no_input(path, inputs) }
  claim never uses files except [
    files.read,
    io.make_folders,
    io.lock,
    io.remove,
    io.sync,
    io.save,
    io.save_with,
  ]

  // The report replaces the last one only once every old list is gone for good.
  claim before io.save(path, text, _) {
    path == path_in(folder, report_name)
      and text == output.report(results.disagreements).bytes
      and io.sync(folder) returned _
      and any io.list_names(listed) returned names {
        listed == folder and every name in names {
          if name.ends_with(list_ending) { io.remove(path_in(folder, name)) returned _ }
        }
      }
  }

  claim before io.remove(_, _) { not io.sync called }

  // Then each variant that has checks gets them in its own file for each view, and no other does.
  claim never uses io.save_with except [save_list]
  claim before save_list(path, checks, panel, view) {
    io.save returned _ and panel == boards and views.has(view) and any outcome in results.outcomes {
      path == path_in(folder, list_name(outcome.variant, view))
        and outcome.checks is some(own)
        and own == checks
    }
  }

  claim if succeeds {
    io.save returned _ and every outcome in results.outcomes {
      outcome.checks is none or every view in views {
        save_list(path_in(folder, list_name(outcome.variant, view)), _, _, view) returned _
      }
    }
  }

  io.make_folders(folder)

  // Runs take turns until this returns, or one's lists could end up beside another's report.
  _lock = io.lock(folder)
  old_lists = io.list_names(folder).filter(name => name.ends_with(list_ending))

  // The new names count too, since a disk that ignores case may list them under other spellings.
  new_lists =
    results.outcomes.flat_map(outcome => views.map(view => list_name(outcome.variant, view)))
  refuse_inputs(folder, old_lists + new_lists + [report_name], inputs)

  for at, name in old_lists {
    invariant every done in old_lists[..at] { io.remove(path_in(folder, done)) returned _ }

    io.remove(path_in(folder, name), durable: false)
  }

  io.sync(folder)
  io.save(path_in(folder, report_name), output.report(results.disagreements))
  for outcome in results.outcomes {
    checks = outcome.checks else continue
    for view in views {
      save_list(path_in(folder, list_name(outcome.variant, view)), checks, boards, view)
    }
  }
}

fn refuse_inputs(folder: Path, names: [Text], inputs: [Path]) {
  claim if succeeds {
    every name in names { is_no_input(path_in(folder, name), inputs) }
  }

  for name in names {
    path = path_in(folder, name)
    for checked, input in inputs {
      invariant is_no_input(path, inputs[..checked])

      if io.is_same_file(input, path) { fail WouldReplaceInput { name } }
    }
  }
}

fn save_list(path: Path, checks: [Check], boards: [Board], view: View) {
  claim before io.save_with(saved, _, _) { saved == path }
  claim before output.write_list(written, panel, seen, _) {
    written == checks and panel == boards and seen == view
  }

  claim if succeeds { io.save_with returned _ and output.write_list returned _ }

  io.save_with(path, add => output.write_list(checks, boards, view, add))
}

fn list_name(variant: Str, view: View) -> Text {
  side = view.side() else return variant + list_ending
  "{variant}.{side.name}{list_ending}"
}

fn path_in(folder: Path, name: Str) -> Path { "{folder}/{name}" }

spec fn is_no_input(path: Path, inputs: [Path]) -> Bool {
  every input in inputs { io.is_same_file(input, path) returned false }
}
