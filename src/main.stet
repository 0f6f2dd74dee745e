// The command: it reads the files, saves the results and chooses the exit code.
import cli
import io
import system
import ./folder
import ./output
import ./panel
import ./parts
import ./placements
import ./reconcile { Results, reconcile }
import ./sheet { BadLine }
import ./variants

// Reconciles a circuit board's parts list with its placements. Writes an inspection list for each
// variant, and every disagreement between the files.
data Options {
  parts: cli.File,       // CSV with the columns part, quantity, positions
  placements: cli.File,  // CSV with the columns position, x, y, units, rotation and optionally side
  variants: cli.File?,   // CSV with the columns variant, positions, part
  panel: cli.File?,      // CSV with the columns board, x, y, units, rotation
  out: cli.File,         // the folder for the results
}

Options is cli.Cli {
  parts as "PARTS", placements as "PLACEMENTS", out as "-o --out FOLDER"
}

fn Options.inputs(self) -> List<Path> {
  var paths: List<Path> = [@parts.path(), @placements.path()]
  if @variants is some(file) { paths.push(file.path()) }
  if @panel is some(file) { paths.push(file.path()) }
  paths
}

table Exit  | code: u8 {
  agreed    | 0
  disagreed | 1
  bad_input | 2
  blocked   | 3
  not_saved | 4
}

type Failure { exit: Exit, message: Text }

fn read_input<T: Owned>(file: cli.File, parse: fn(Str) -> T fails BadLine) -> T {
  text = io.read_text(file.path()) catch e {
    fail Failure { exit: :bad_input, message: e.unquoted() }
  }

  parse(text) catch e {
    fail Failure { exit: :bad_input, message: "{file.text()}:{e.line}: {e.reason}" }
  }
}

fn run(options: Options) -> Exit {
  lines = read_input(options.parts, parts.read)
  placed = read_input(options.placements, placements.read)
  wanted = if options.variants is some(file) {
    read_input(file, variants.read)
  } else {
    [variants.base()]
  }

  boards = if options.panel is some(file) {
    read_input(file, panel.read)
  } else {
    [panel.single_board()]
  }

  results = reconcile(lines, placed, wanted)

  folder.save(options.out.path(), results, boards, options.inputs()) catch e {
    fail match e {
      folder.WouldReplaceInput(input) => Failure {
        exit: :bad_input,
        message: "the results would replace the input {input.name}",
      }
      io.Error(cause) => Failure {
        exit: :not_saved,
        message: "the results are incomplete: {cause.unquoted()}",
      }
    }
  }

  for line in output.summary(results, boards) { Console.print(line) }
  exit_for(results)
}

fn exit_for(results: Results) -> Exit {
  if results.outcomes.any(outcome => outcome.checks is none) { return :blocked }
  if results.disagreements.is_empty() { :agreed } else { :disagreed }
}

fn main() -> u8 {
  options = cli.read<Options>("boardcheck") catch e { return cli.report(e) }
  exit = run(options) catch e {
    return io.report(e.exit.code, "boardcheck: {system.unquoted_line(e.message)}")
  }

  exit.code
}
