// chutes [--json] [--effort N] [FILE]
//
// Reads an airport from the file or from standard input, and prints a plan for its chutes.
import cli
import io
import system
import ../../chutes { Airport, Report }
import ../faithful

// Shares an airport's baggage chutes among its departing flights.
data Options {
  file: cli.FileOrDash?,                 // the airport, as JSON; standard input if it's left out
  json: Bool,                            // print the plan as JSON
  effort: Size = chutes.default_effort,  // rounds of searching for a better plan
}

Options is cli.Cli { file as "FILE" }

fn report_error(exit_code: u8, message: Str) -> u8 {
  io.report(exit_code, "chutes: {system.unquoted_line(message)}")
}

fn main() -> u8 {
  // The plan is for the airport that was read, with the effort that was asked for, and every
  // airport that's read gets one.
  claim before chutes.make_plan(planned, _) { last Airport.read(_) returned planned }
  claim before chutes.make_plan(_, effort) {
    any cli.read<Options>(_, _, _, _, _) returned asked { effort == asked.effort }
  }

  claim after Airport.read(_) returned _ { chutes.make_plan returned _ }

  // Once it has its options, it either makes a plan, or prints nothing and exits with 2.
  claim after cli.read<Options>(_, _, _, _, _) returned _ {
    chutes.make_plan returned _ or (result == 2 and io.printed() == "")
  }

  // It only makes the JSON if that was asked for, and the sheet if it wasn't.
  claim before Report.json(_) {
    any cli.read<Options>(_, _, _, _, _) returned asked { asked.json }
  }

  claim before Report.sheet(_) {
    any cli.read<Options>(_, _, _, _, _) returned asked { not asked.json }
  }

  // Unless output was lost, it printed that plan's report and nothing else, and the exit code says
  // whether all is well.
  claim every chutes.make_plan(_, _) returned plan {
    if io.with_stdout failed _ {
      result == 3
    } else {
      result == (if faithful.is_all_well(plan) { 0 } else { 1 })
        and (io.printed() == Report.of(plan).json() or io.printed() == Report.of(plan).sheet())
    }
  }

  options = cli.read<Options>("chutes") catch e { return cli.report(e) }
  source = io.reader_or_stdin(options.file?.path()).read_all() catch e {
    return report_error(2, "{e}")
  }

  given = Airport.read(source) catch e { return report_error(2, e.message) }
  outcome = Report.of(chutes.make_plan(given, options.effort))
  io.with_stdout(add => add(if options.json { outcome.json() } else { outcome.sheet() })) catch e {
    return report_error(3, "the output is incomplete: {e}")
  }

  if outcome.needs_attention() { 1 } else { 0 }
}
