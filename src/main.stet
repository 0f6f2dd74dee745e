// The command: it reads the files, saves the results and chooses the exit code.
import cli
import io
import system
import ./cells { is_one_of }
import ./folder
import ./measures { Unit }
import ./notices { Ignored }
import ./output
import ./panel { Board, Panel, PanelSize }
import ./parts { PartsLine }
import ./placements { Placement }
import ./positions { Position }
import ./reconcile { Results, files_agree, reconcile }
import ./sheet { BadLine, Sheet }
import ./variants { Variant }
import ./views { Flip, View }

// Reconciles a circuit board's parts list with its placements. Writes an inspection list for each
// variant, and every disagreement between the files.
data Options {
  parts: cli.File,       // CSV of part, quantity, positions, optionally dnp or fitted
  placements: cli.File,  // CSV of position, x, y, units, rotation, optionally side, dnp or fitted
  variants: cli.File?,   // CSV of variant, positions, part, optionally dnp or fitted
  panel: cli.File?,      // CSV of board, x, y, units, rotation, optionally side
  units: Text?,          // mm, cm, um, mil or in, for a placement file with no units column
  size: Text?,           // the panel's width and height, such as 160x100mm
  flip: Text?,           // left-right or front-back, for a list of each side; needs --size
  out: cli.File,         // the folder for the results
}

Options is cli.Cli {
  parts as "PARTS",
  placements as "PLACEMENTS",
  units as "--units UNIT",
  size as "--size SIZE",
  flip as "--flip WAY",
  out as "-o --out FOLDER"
}

fn Options.inputs(self) -> List<Path> {
  var paths: List<Path> = [@parts.path(), @placements.path()]
  if @variants is some(file) { paths.push(file.path()) }
  if @panel is some(file) { paths.push(file.path()) }
  paths
}

table Exit  | code: u8 {
  agreed    | 0
  disagreed | 1
  bad_input | 2
  blocked   | 3
  not_saved | 4
}

type Failure { exit: Exit, message: Text }

// Returns what the file holds, and adds the headings that weren't read to `ignored`.
fn read_input<T: Owned>(
  file: cli.File,
  edit ignored: List<Ignored>,
  parse: fn(Str) -> Sheet<T> fails BadLine,
) -> List<T> {
  text = io.read_text(file.path()) catch e {
    fail Failure { exit: :bad_input, message: e.unquoted() }
  }

  Sheet { items, ignored: headings } = parse(text) catch e {
    fail Failure { exit: :bad_input, message: "{file.text()}:{e.line}: {e.reason}" }
  }

  ignored.push(Ignored { file: file.text(), headings })
  items
}

fn Options.placement_unit(self) -> Unit? {
  measures.parse_unit(try @units) catch e {
    fail Failure { exit: :bad_input, message: "--units: {e.reason}" }
  }
}

fn Options.panel_size(self) -> PanelSize? {
  panel.parse_size(try @size) catch e {
    fail Failure { exit: :bad_input, message: "--size: {e.reason}" }
  }
}

fn Options.views(self, size: PanelSize?) -> List<View> {
  given = @flip else return [:whole]
  flip = Flip.all.first_where(each => each.spelling == given)
    else fail Failure { exit: :bad_input, message: "--flip has to be left-right or front-back" }
  known = size else fail Failure { exit: :bad_input, message: "--flip needs --size" }
  [:top, :bottom(flip, known)]
}

fn run(options: Options) -> Exit {
  // The results come from what the readers returned, and the exit code is for the results that
  // were saved.
  claim before reconcile(lines, placed, wanted, _) {
    (any parts.read(_) returned read { identical(read.items, lines) })
      and (any placements.read(_, _) returned read { read.items == placed })
      and if options.variants is none {
        wanted == [variants.base()]
      } else {
        any variants.read(_) returned read { read.items == wanted }
      }
  }

  claim before placements.read(_, units_option) {
    if options.units is some(text) {
      units_option is some(unit) and is_one_of(text, unit.spellings)
    } else {
      units_option is none
    }
  }

  claim before reconcile(_, _, _, layout) {
    (if options.size is some(given) {
      any panel.parse_size(text) returned read { text == given and layout.size == read }
    } else {
      layout.size is none
    })
      and if options.panel is none {
        layout.boards == [panel.single_board()]
      } else {
        any panel.read(_) returned read { read.items == layout.boards }
      }
  }

  claim before folder.save(_, saved, boards, views, _) {
    any reconcile(_, _, _, layout) returned results {
      results == saved
        and layout.boards == boards
        and if options.flip is some(given) {
          layout.size is some(size) and any flip in Flip.all {
            flip.spelling == given and views == [View.top, View.bottom(flip, size)]
          }
        } else {
          views == [View.whole]
        }
    }
  }

  // Files are changed only by the save, which is told of each file that was read.
  claim never uses files except [files.read, folder.save]
  claim before folder.save(_, _, _, _, inputs) {
    every io.read_text(path, _) returned _ { inputs.has(path) }
  }

  claim if succeeds {
    folder.save returned _ and any reconcile(lines, placed, wanted, layout) returned results {
      result.code == code_for(lines, placed, wanted, layout)
        and (result.code == 3) == any each in results.disagreements { each.problem is :blocked }
    }
  }

  claim if folder.save returned _ { succeeds }
  claim reconcile.reconcile.calls.size <= 1
  claim if fails failure { failure.exit.code is 2 | 4 }

  // The notices are printed once, unless the run is refused.
  claim notices.print.calls.size == if fails failure and failure.exit.code == 2 { 0 } else { 1 }

  units_option = options.placement_unit()
  size = options.panel_size()
  views = options.views(size)
  var ignored = List<Ignored>()
  lines = read_input(options.parts, edit ignored, parts.read)
  placed = read_input(options.placements, edit ignored, text => placements.read(text, units_option))
  wanted = if options.variants is some(file) {
    read_input(file, edit ignored, variants.read)
  } else {
    [variants.base()]
  }

  boards = if options.panel is some(file) {
    read_input(file, edit ignored, panel.read)
  } else {
    [panel.single_board()]
  }

  results = reconcile(lines, placed, wanted, Panel { boards, size })

  save_error = save_or_refuse(options, results, boards, views)

  // A save that fails is no refusal, and may have left some lists, so the notices still matter.
  notices.print(ignored)
  if save_error is some(cause) {
    fail Failure { exit: :not_saved, message: "the results are incomplete: {cause.unquoted()}" }
  }

  print_summary(output.summary(results, boards, views))
  exit_for(results)
}

// Refuses the run if its results would replace an input. Otherwise returns why they couldn't all be
// saved, or none if they were.
fn save_or_refuse(options: Options, results: Results, boards: [Board], views: [View]) -> io.Error? {
  folder.save(options.out.path(), results, boards, views, options.inputs()) catch e {
    match e {
      folder.WouldReplaceInput(input) => fail Failure {
        exit: :bad_input,
        message: "the results would replace the input {input.name}",
      }
      io.Error(cause) => return cause
    }
  }

  none
}

// The results are already saved, so losing this doesn't fail the run. Unlike a notice, the message
// has no text from a file, so io.print_error is safe for it.
fn print_summary(lines: [Text]) {
  io.write_stdout(lines.join("\n") + "\n") catch e {
    if e.reason is not :closed {
      io.print_error("boardcheck: the summary couldn't be printed: {e.unquoted()}")
    }
  }
}

// The exit code that README.md promises for these files.
spec fn code_for(lines: [PartsLine], placed: [Placement], wanted: [Variant], layout: Panel) -> Int {
  is_any_blocked = any variant in wanted {
    any position: Position { variant.has_clash(lines, position) }
  }

  if is_any_blocked { 3 } else if files_agree(lines, placed, wanted, layout) { 0 } else { 1 }
}

fn exit_for(results: Results) -> Exit {
  if results.outcomes.any(outcome => outcome.checks is none) { return :blocked }
  if results.disagreements.is_empty() { :agreed } else { :disagreed }
}

fn main() -> u8 {
  claim every run(_) returned exit { result == exit.code }
  claim if run failed _ { result is 2 | 4 }

  // If buffered output is lost, the runtime replaces the exit code. Only --help may risk that.
  claim never uses Console except [io.write_stdout, cli.read, cli.report]

  options = cli.read<Options>("boardcheck", reject_repeats: true) catch e { return cli.report(e) }
  exit = run(options) catch e {
    return io.report(e.exit.code, "boardcheck: {system.unquoted_line(e.message)}")
  }

  exit.code
}
