// rating FILE --zero LEVEL [--break LEVEL]... [--from LEVEL] [--to LEVEL] [--step HEIGHT]
// rating FILE --zero LEVEL [--break LEVEL]... --levels FILE
//
// Exits with 1 if the gaugings can't be rated, 2 for a wrong option or a file that can't be read,
// and 3 if output was lost.
import cli
import csv
import io
import system
import ./fit
import ./gaugings
import ./lookup { Lookup, Request, Step }
import ./rating { Rating }
import ./record { NoLevelColumn, Record, WrongCellCount }
import ./refusals { NotRisingBeside, RatingError, StopsRising }
import ./report { report }
import ./stretches { TooFewBeside }

// Apart from the help, all that's printed is one report or one record. The report's lookup table
// and the record's flows are from the rating's own curve.
claim never uses Stdout except [io.write_stdout, cli.read, cli.report]

claim before io.write_stdout(output) {
  io.write_stdout never called
    and last Rating.of returned rated
    and ((last Lookup.of(curve, _) returned table
        and identical(curve, rated.curve)
        and output == report(rated, table).bytes)
      or (last Record.parse returned logged and output == logged.with_flows(rated.curve)))
}

// The rating is of all the gaugings that were read, with the same level at which flow stops.
claim before Rating.of(rated, zero_level, _) {
  last gaugings.parse(text, zero_level) returned parsed
    and identical(rated, parsed[..])
    and last read_text returned contents
    and contents == text
}

// The record is all that was read from its file.
claim before Record.parse(parsed) { last read_bytes returned contents and parsed == contents }

// Fits a segmented rating curve to a CSV file of river levels and flows. FILE may be -.
data Options {
  file: cli.FileOrDash,
  zero: F64,          // the level at which flow stops
  breaks: List<F64>,  // the level of a breakpoint that you know
  from: F64?,         // the lookup table's first level
  to: F64?,           // the lookup table's highest level
  step: Step?,        // the height between the lookup table's rows
  // a CSV record of levels to print with its flows, in place of the report
  levels: cli.FileOrDash?,
}
  where breaks.all(level => level > zero), "--break has to be above --zero",
    levels is none or (from is none and to is none and step is none),
    "--levels can't be used with --from, --to or --step",
    not (levels is some(logged) and logged.file() is none and file.file() is none),
    "FILE and --levels can't both be -"

Options is cli.Cli {
  file as "FILE",
  zero as "--zero LEVEL",
  breaks as "--break LEVEL",
  from as "--from LEVEL",
  to as "--to LEVEL",
  step as "--step HEIGHT",
  levels as "--levels FILE"
}

type Failure { exit_code: u8, message: Text }

fn read_bytes(file: cli.FileOrDash) -> List<u8> {
  io.reader_or_stdin(file.path()).read_all() catch e {
    fail Failure { exit_code: 2, message: "{e}" }
  }
}

// Only the gaugings' numbers and column names matter, so remarks may be in an older encoding.
fn read_text(file: cli.FileOrDash) -> Text { read_bytes(file).utf8_lossy() }

fn rate(text: Str, zero_level: F64, given_levels: [F64] = []) -> Rating {
  Rating.of(gaugings.parse(text, zero_level), zero_level, given_levels) catch e {
    message: Text = match e {
      csv.ParseError(bad) => "{bad}"
      gaugings.BadLine(bad) => "line {bad.line}: {bad.problem.message}"
      fit.FitError(problem) => problem.message
      RatingError(problem) => problem.message
      StopsRising(top) =>
        "flow stops rising above about level {top.level}, so rate the gaugings below that"
      NotRisingBeside(beside) => "flow doesn't rise beside the breakpoint at level {beside.level}"
      TooFewBeside(beside) => "too few gaugings beside the breakpoint at level {beside.level}"
    }

    fail Failure { exit_code: 1, message }
  }
}

fn read_record(file: cli.FileOrDash) -> Record {
  contents = read_bytes(file)
  Record.parse(contents) catch e {
    problem: Text = match e {
      csv.ParseError(bad) => "{bad}"
      NoLevelColumn(_) => "the header needs exactly one column named level or stage"
      WrongCellCount(bad) => "line {bad.line}: {gaugings.Problem.cell_count.message}"
    }

    name = if file.file() is none { "standard input" } else { file.text() }
    fail Failure { exit_code: 2, message: "{name}: {problem}" }
  }
}

fn print(output: [u8]) {
  io.write_stdout(output) catch e {
    fail Failure { exit_code: 3, message: "output was lost: {e}" }
  }
}

fn run(options: Options) {
  claim before Rating.of(_, zero_level, given_levels) {
    identical(zero_level, options.zero) and identical(given_levels, options.breaks[..])
  }

  // With --levels, it's the record that's printed, and otherwise it's the report.
  claim if options.levels is none { Record.parse never called } else { Lookup.of never called }
  claim if succeeds { io.write_stdout returned _ }

  rating = rate(read_text(options.file), options.zero, options.breaks)
  if options.levels is some(file) { return print(read_record(file).with_flows(rating.curve)) }

  request = Request { from: options.from, to: options.to, step: options.step }
  lookup = Lookup.of(rating.curve, request) catch e {
    fail Failure { exit_code: 2, message: e.message }
  }

  print(report(rating, lookup))
}

fn main() -> u8 {
  options = cli.read<Options>("rating") catch e { return cli.report(e) }
  run(options) catch failure {
    return io.report(failure.exit_code, "rating: {system.unquoted_line(failure.message)}")
  }

  0
}
