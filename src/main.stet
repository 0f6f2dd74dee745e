// The command: it reads the files, saves the results and chooses the exit code.
import cli
import io
import system
import ./output
import ./panel { Board }
import ./parts
import ./placements
import ./reconcile { Results, reconcile }
import ./sheet { BadLine }
import ./variants

// Reconciles a circuit board's parts list with its placements. Writes an inspection list for each
// variant, and every disagreement between the files.
data Options {
  parts: cli.File,       // CSV with the columns part, quantity, positions
  placements: cli.File,  // CSV with the columns position, x, y, units, rotation and optionally side
  variants: cli.File?,   // CSV with the columns variant, positions, part
  panel: cli.File?,      // CSV with the columns board, x, y, units, rotation
  out: cli.File,         // the folder for the results
}

Options is cli.Cli {
  parts as "PARTS", placements as "PLACEMENTS", out as "-o --out FOLDER"
}

table Exit  | code: u8 {
  agreed    | 0
  disagreed | 1
  bad_input | 2
  blocked   | 3
  not_saved | 4
}

type Failure { exit: Exit, message: Text }

fn read_input<T: Owned>(file: cli.File, parse: fn(Str) -> T fails BadLine) -> T {
  text = io.read_text(file.path()) catch e {
    fail Failure { exit: :bad_input, message: e.unquoted() }
  }

  parse(text) catch e {
    fail Failure { exit: :bad_input, message: "{file.text()}:{e.line}: {e.reason}" }
  }
}

fn run(options: Options) -> Exit {
  lines = read_input(options.parts, parts.read)
  placed = read_input(options.placements, placements.read)
  wanted = if options.variants is some(file) {
    read_input(file, variants.read)
  } else {
    [variants.base()]
  }

  boards = if options.panel is some(file) {
    read_input(file, panel.read)
  } else {
    [panel.single_board()]
  }

  results = reconcile(lines, placed, wanted)

  save(options.out.path(), results, boards) catch e {
    fail Failure { exit: :not_saved, message: "the results are incomplete: {e.unquoted()}" }
  }

  for line in output.summary(results, boards) { Console.print(line) }
  exit_for(results)
}

fn save(out: Path, results: Results, boards: [Board]) {
  io.make_folders(out)
  for outcome in results.outcomes { io.remove("{out}/{outcome.variant}.inspection.csv") }
  io.save("{out}/disagreements.csv", output.report(results.disagreements))
  for outcome in results.outcomes {
    if outcome.checks is some(checks) {
      io.save_with(
        "{out}/{outcome.variant}.inspection.csv",
        add => output.write_list(checks, boards, add),
      )
    }
  }
}

fn exit_for(results: Results) -> Exit {
  if results.outcomes.any(outcome => outcome.checks is none) { return :blocked }
  if results.disagreements.is_empty() { :agreed } else { :disagreed }
}

fn main() -> u8 {
  options = cli.read<Options>("boardcheck") catch e { return cli.report(e) }
  exit = run(options) catch e {
    return io.report(e.exit.code, "boardcheck: {system.unquoted_line(e.message)}")
  }

  exit.code
}
