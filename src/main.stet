// fewest-dishes [--effort N] [FILE]
//
// Reads a kitchen file, or standard input if there's none, and prints what to cook and how to label
// it.
import cli
import io
import system
import ./loading
import ./planning
import ./report
import ./syntax

// Finds the fewest dishes that give every diner a main and a side.
data Options {
  file: cli.File?,
  effort: Effort = 1,  // search up to N times as long before settling for the best plan so far
}

// The top of the range is weeks of searching.
type Effort = Int where 1 <= it <= 1_000_000

Options is cli.Cli { file as "FILE", effort as "--effort N" }

const someone_unfed: u8 = 1
const bad_input: u8 = 2
const output_lost: u8 = 3

fn read_input(file: cli.File?) -> List<u8> {
  reader = io.reader_or_stdin(file?.path())
  reader.read_all()
}

// Prints the message on standard error, with any control characters escaped, and returns the code.
fn report_error(exit_code: u8, message: Str) -> u8 {
  io.report(exit_code, "fewest-dishes: {system.unquoted_line(message)}")
}

fn main() -> u8 {
  options = cli.read<Options>("fewest-dishes") catch e { return cli.report(e) }
  input = read_input(options.file) catch e { return report_error(bad_input, "{e}") }
  kitchen = loading.load(input) catch e {
    return match e {
      syntax.Mistake(mistake) => report_error(bad_input, "line {mistake.line}: {mistake.message}")
      loading.NoDiners(_) => report_error(bad_input, "there are no diners to feed")
    }
  }

  menus = planning.plan(kitchen, options.effort * planning.usual_work)
  io.with_stdout(add => add(report.write(kitchen, menus))) catch e {
    return report_error(output_lost, "the output is incomplete: {e.text()}")
  }

  if menus.all(menu => menu.unfed == 0) { 0 } else { someone_unfed }
}
