// fewest-dishes [--effort N] [--shop] [FILE]
//
// Reads a kitchen file, or standard input if there's none, and prints what to cook and how to label
// it. AGENTS.md says where to start in load/, search/, weigh/ and print/.
import cli
import io
import system
import ./load/loading { Loaded, Loader }
import ./load/syntax
import ./print/report
import ./print/shopping
import ./search/planning
import ./rules/file_rules
import ./rules/wording

// Finds the fewest dishes that give every diner a main and a side.
data Options {
  file: cli.File?,
  effort: Effort = 1,  // search up to N times as long before settling for the best plan so far
  shop: Bool,          // also print what to weigh and what to buy
}

// The top of the range is weeks of searching.
type Effort = Int where 1 <= it <= 1_000_000

Options is cli.Cli { file as "FILE", effort as "--effort N" }

const someone_unfed: u8 = 1
const bad_input: u8 = 2
const output_lost: u8 = 3

// The file is read a piece at a time, and only what the loader makes of it is kept.
const piece_size = 1 << 17

fn read_kitchen(file: cli.File?) -> Loaded {
  claim never uses files except [files.read]

  // The kitchen has all that the file says, if nothing changes the file meanwhile.
  claim if succeeds {
    any io.reader_or_stdin(_) returned opened {
      every contents: List<u8> {
        if io.holds(opened.name, contents) { file_rules.is_kitchen_of(result.kitchen, contents) }
      }
    }
  }

  var reader = io.reader_or_stdin(file?.path()), wanted = piece_size
  var loader = Loader(file_size: reader.size() else 0)
  spec name = reader.name
  spec var added = List<u8>()
  while reader.fill(wanted) >= wanted {
    invariant reader.name == name and reader.end == system.no_limit
    invariant loader.has_read(added) and loading.has_whole_lines(added)
    invariant every contents: List<u8> {
      if io.holds(name, contents) {
        added.size == reader.position() and added.is_prefix_of(contents)
      }
    }

    whole_lines = (reader.buffered().find_last('\n') else -1) + 1
    spec before = loader
    loader.add(reader.buffered()[..whole_lines])
    proof loading.pieces_add_up(before, loader, added, reader.buffered()[..whole_lines])
    spec added = added + reader.buffered()[..whole_lines]
    reader.skip(whole_lines)
    wanted = max(piece_size, 2 * reader.buffered().size)
  }

  spec before = loader
  loader.add(reader.buffered())
  proof loading.pieces_add_up(before, loader, added, reader.buffered())
  prove every contents: List<u8> {
    if io.holds(name, contents) { contents == added + reader.buffered() }
  }

  loader.finish()
}

// Prints the message on standard error, with any control characters escaped, and returns the code.
fn report_error(exit_code: u8, message: Str) -> u8 {
  io.report(exit_code, "fewest-dishes: {system.unquoted_line(message)}")
}

fn main() -> u8 {
  // Without `--shop`, all that's printed is the report of the one plan, for the kitchen that was
  // read.
  claim planning.plan.calls.size <= 1
  claim before planning.plan(planned, _) {
    last read_kitchen returned loaded and loaded.kitchen == planned
  }

  claim shopping.write called or every planning.plan(planned, _) returned menus {
    result == 3
      or (io.printed() is some(text)
        and wording.is_report(planned, menus, text)
        and result == if menus.any(menu => menu.unfed != 0) { 1 } else { 0 })
  }

  // `--shop` weighs that same plan, and only adds to its report. If it can't, nothing is printed.
  claim before shopping.write(planned, ledger, cooked) {
    (last cli.read<Options> returned given and given.shop)
      and (last read_kitchen returned loaded
        and loaded.kitchen == planned
        and identical(loaded.ledger, ledger))
      and (last planning.plan returned menus and menus == cooked)
  }

  claim every shopping.write(planned, _, menus) returned more {
    result == 3
      or ((any text: Text {
        wording.is_report(planned, menus, text) and io.printed() == text + more
      }) and result == if menus.any(menu => menu.unfed != 0) { 1 } else { 0 })
  }

  claim if shopping.write failed _ { result == 2 and io.printed() == "" }

  // A file that's read is planned, one that's refused ends with 2, and only a failed write with 3.
  claim after read_kitchen returned _ { planning.plan returned _ }
  claim if read_kitchen failed _ { result == 2 }
  claim if result == 3 { io.with_stdout failed _ }

  options = cli.read<Options>("fewest-dishes") catch e { return cli.report(e) }
  Loaded { kitchen, ledger } = read_kitchen(options.file) catch e {
    return match e {
      io.Error(error) => report_error(bad_input, "{error}")
      syntax.Mistake(mistake) => report_error(bad_input, "line {mistake.line}: {mistake.message}")
      loading.NoDiners(_) => report_error(bad_input, "there are no diners to feed")
    }
  }

  menus = planning.plan(kitchen, options.effort * planning.usual_work)
  appendix = (if options.shop { shopping.write(kitchen, ledger, menus) } else { "" }) catch e {
    return report_error(bad_input, e.message)
  }

  io.with_stdout(add => add(report.write(kitchen, menus) + appendix)) catch e {
    return report_error(output_lost, "the output is incomplete: {e.text()}")
  }

  if menus.all(menu => menu.unfed == 0) { 0 } else { someone_unfed }
}
