// The command: it reads the files, saves the results and chooses the exit code.
import cli
import io
import system
import ./disagreements
import ./inspection
import ./output
import ./parts
import ./placements
import ./sheet { BadLine }

// Reconciles a circuit board's parts list with its placements. Writes an inspection list, and every
// disagreement between the files.
data Options {
  parts: cli.File,       // CSV with the columns part, quantity, positions
  placements: cli.File,  // CSV with the columns position, x, y, units, rotation and optionally side
  out: cli.File,         // the folder for the results
}

Options is cli.Cli {
  parts as "PARTS", placements as "PLACEMENTS", out as "-o --out FOLDER"
}

table Exit  | code: u8 {
  agreed    | 0
  disagreed | 1
  bad_input | 2
  blocked   | 3
  not_saved | 4
}

type Failure { exit: Exit, message: Text }

fn read_input<T: Owned>(file: cli.File, parse: fn(Str) -> T fails BadLine) -> T {
  text = io.read_text(file.path()) catch e {
    fail Failure { exit: :bad_input, message: e.unquoted() }
  }

  parse(text) catch e {
    fail Failure { exit: :bad_input, message: "{file.text()}:{e.line}: {e.reason}" }
  }
}

fn run(options: Options) -> Exit {
  lines = read_input(options.parts, parts.read)
  placed = read_input(options.placements, placements.read)
  found = disagreements.find(lines, placed)
  checks = inspection.checks(parts.assignments(lines), placed)

  out = options.out.path()
  {
    io.make_folders(out)
    io.remove("{out}/base.inspection.csv")
    io.save("{out}/disagreements.csv", output.report(found))
    if checks is some(list) { io.save("{out}/base.inspection.csv", output.list(list)) }
  } catch e {
    fail Failure { exit: :not_saved, message: "the results are incomplete: {e.unquoted()}" }
  }

  Console.print(
    if checks is some(list) {
      "base: {list.size.with_noun("check", "checks")}"
    } else {
      "base: blocked"
    }
  )
  Console.print(found.size.with_noun("disagreement", "disagreements"))
  if checks is none { :blocked } else if found.is_empty() { :agreed } else { :disagreed }
}

fn main() -> u8 {
  options = cli.read<Options>("boardcheck") catch e { return cli.report(e) }
  exit = run(options) catch e {
    return io.report(e.exit.code, "boardcheck: {system.unquoted_line(e.message)}")
  }

  exit.code
}
