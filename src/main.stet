// The command: reads a plan, prints the wiring that it needs, and draws it.
import cli
import io
import system
import ./complaints { complaints_of, meets_its_ratings, protects_cables_aboard }
import ./design { design, has_distinct_return, is_faithful }
import ./flags { lacks_a_core }
import ./plan { Plan }
import ./reader
import ./report
import ./sheet
import ./wiring { Wiring }

// Works out the wiring of a houseboat's lamps and switches.
data Options {
  plan: cli.FileOrDash,  // the boxes, cables, switches and lamps, or - for standard input
  svg: cli.File?,        // also save a drawing of the opened boxes
}

Options is cli.Cli { plan as "PLAN", svg as "--svg FILE" }

table Exit    | code: u8 {
  flagged     | 1
  bad_input   | 2
  lost_output | 3
}

data Problem { exit: Exit, message: Text }

// The only file that's written is the one given to --svg. Unless it's named .svg, it has just been
// found to be missing, empty or not a regular file.
claim never uses files except [files.read, io.save_or_print]

claim before io.save_or_print(out, _) {
  any cli.read<Options>(_, _, _, _, _) returned options {
    options.svg is some(file)
      and out == file.path()
      and (file.text().lower_ascii().ends_with(".svg") or had_nothing_to_lose(file.path()))
  }
}

spec fn had_nothing_to_lose(path: Path) -> Bool {
  last io.stat(seen) returned found
    and seen == path
    and if found is some(stat) { stat.kind != :file or stat.size == 0 }
}

fn read_plan(bytes: [u8]) -> Plan {
  text = bytes.utf8() else fail Problem { exit: :bad_input, message: "the plan isn't UTF-8 text" }
  reader.read(text) catch mistake {
    place = if mistake.line is some(line) { "line {line}: " } else { "" }
    fail Problem { exit: :bad_input, message: "{place}{mistake.message}" }
  }
}

// Only a regular file counts, since a pipe or a terminal holds nothing that could be lost.
fn would_overwrite(drawing: Path, other: Path) -> Bool {
  io.stat(drawing)?.kind == :file and io.is_same_file(drawing, other)
}

fn has_contents(path: Path) -> Bool {
  io.stat(path) is some(stat) and stat.kind == :file and stat.size != 0
}

fn refuse_to_overwrite(what: Str, file: cli.File) -> Problem {
  Problem { exit: :bad_input, message: "the drawing would overwrite {what}: '{file.text()}'" }
}

fn save_drawing(wiring: Wiring, file: cli.File, plan: cli.FileOrDash) {
  proved require is_faithful(wiring), has_distinct_return(wiring.plan)

  {
    if would_overwrite(file.path(), plan.path() else "/dev/stdin") {
      fail refuse_to_overwrite("the plan", file)
    }

    if would_overwrite(file.path(), "/dev/stdout") { fail refuse_to_overwrite("the list", file) }

    // We can't tell which other files are plans, so the name decides.
    if has_contents(file.path()) and not file.text().lower_ascii().ends_with(".svg") {
      fail refuse_to_overwrite("a file that isn't named .svg", file)
    }

    io.save_or_print(file.path(), add => add(sheet.draw(wiring)))
  } catch io.Error(e) {
    fail Problem { exit: :lost_output, message: "the drawing wasn't saved: {e}" }
  }
}

fn run(options: Options) {
  // What's listed and drawn is the one wiring that was inspected, with nothing changed since.
  claim design.design.calls.size <= 1
  claim before report.report(shown) { design(_) returned shown }
  claim before sheet.draw(shown) { design(_) returned shown }

  // It only succeeds if no cable lacks a core.
  claim if succeeds {
    any design(_) returned wiring {
      every id in 0..wiring.plan.cables.size { not lacks_a_core(wiring, id) }
    }
  }

  // Nor does it with a cable that's too thin, a fitting that's too dim or an overloaded fuse.
  claim if succeeds {
    any design(_) returned wiring { meets_its_ratings(wiring) }
  }

  // Nor with a cable aboard that the fuse isn't known to protect.
  claim if succeeds {
    any design(_) returned wiring { protects_cables_aboard(wiring) }
  }

  bytes = io.reader_or_stdin(options.plan.path()).read_all() catch e {
    fail Problem { exit: :bad_input, message: "{e}" }
  }

  wiring = design(read_plan(bytes))
  if options.svg is some(file) { save_drawing(wiring, file, options.plan) }
  io.with_stdout(print => print(report.report(wiring))) catch e {
    fail Problem { exit: :lost_output, message: "the list is incomplete: {e}" }
  }

  complaints = complaints_of(wiring)
  if not complaints.is_empty() {
    fail Problem { exit: :flagged, message: complaints.join("; ") }
  }
}

// The library would print it too, but exits with 101 if it can't.
fn print_help(lines: [LogLine]) -> u8 {
  io.with_stdout(print => for line in lines { print("{line.unquoted()}\n") }) catch e {
    return io.report(Exit.lost_output.code, "houseboat: the help is incomplete: {e}")
  }

  0
}

fn main() -> u8 {
  // It only exits with 0 after a run that succeeded, or if the command line asked for --help.
  claim if result == 0 { run never failed }
  claim if result == 0 { run returned _ or cli.read failed }

  // A run that's refused changes no file.
  claim if result == 2 { io.save_or_print never called }

  options = cli.read<Options>("houseboat", prints_help: false) catch e {
    return if e.reason is :help { print_help(e.help) } else { cli.report(e) }
  }

  run(options) catch problem {
    return io.report(problem.exit.code, "houseboat: {system.unquoted_line(problem.message)}")
  }

  0
}
