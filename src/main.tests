// These tests run the real main, and the real Python, on a simulated machine.
import random
import server/scenarios { CommandResult, run_command, write_file }
import ./fixtures { number, single_curve }
import ./gaugings { Gauging }
import ./regression { Line, Regression }
import ./rivers

// Flow is 3 (level - 1)^2.
const square = "level,flow\n2,3\n3,12\n5,48\n"

fn with_tool(scene: fn()) {
  scenarios.run(main, autostart: false, files: [("square.csv", square)], scene)
}

fn refused(exit_code: Int, message: Str) -> CommandResult {
  CommandResult { exit_code, stderr: "rating: {message}\n" }
}

test "a file or standard input is rated" with scenarios {
  with_tool(() => {
    result = run_command("square.csv --zero 1")
    expect result.exit_code == 0 and result.stderr == ""
    expect result.stdout.contains("Measured range: 2 to 5.")
    expect result.stdout.contains("flow = 3.00000 * (level - 1)^2.00000\n")
    expect run_command("- --zero 1", input: square) == result
  })
}

test "gaugings that can't be rated are refused, with the reason" with scenarios {
  with_tool(() => {
    expect run_command("square.csv --zero 2")
      == refused(1, "line 2: the level has to be above the level at which flow stops")
    expect run_command("- --zero -1", input: "1,3\n2,2\n3,1")
      == refused(1, "flow doesn't rise with the level in these gaugings")
    expect run_command("- --zero 0", input: "1,\"3").exit_code == 1
  })
}

test "a wrong command line or a missing file exits with 2" with scenarios {
  with_tool(() => {
    expect run_command("x --zero 0") == refused(2, "\"x\": no such file or folder")
    for arguments in ["square.csv", "square.csv --zero nan", "square.csv --zero -inf"] {
      expect run_command(arguments).exit_code == 2
    }
  })
}

test "nothing is printed if Python's line is wrong" with scenarios {
  Regression.least_squares.answer_next(Line { slope: 2.0, intercept: 1.0 })
  with_tool(() => {
    expect run_command("square.csv --zero 1")
      == refused(1, "Python's line was refused, because its residuals don't sum to zero")
  })
}

test "a stray is listed with its line, and its rated flow is marked if it's extrapolated"
    with scenarios {
  with_tool(() => {
    output = run_command("- --zero 0", input: "1,1\n2,4\n3,9\n4,16\n5,25\n6,36\n70,49\n").stdout
    expect output.contains("Measured range: 1 to 6.")
    expect output.contains(
      "1 stray set aside\nline  level  flow  rated flow\n7     70     49    4900  EXTRAPOLATED\n"
    )
  })
}

test "a repeated row is named, and counts only once" with scenarios {
  with_tool(() => {
    once = run_command("square.csv --zero 1").stdout
    note = "Lines that repeat an earlier level and flow, and aren't counted again: 5, 6\n"
    expect run_command("- --zero 1", input: square + "5.0,48\n2,3\n").stdout
      == once.replace("is extrapolated.\n", "is extrapolated.\n" + note)
  })
}

test "the lookup table marks each row that's beyond the measured range" with scenarios {
  with_tool(() => {
    expect run_command("square.csv --zero 1 --from 0 --to 6 --step 1").stdout.ends_with("""
      Lookup table
      level  flow
          0  0  EXTRAPOLATED
          1  0  EXTRAPOLATED
          2  3.000
          3  12.00
          4  27.00
          5  48.00
          6  75.00  EXTRAPOLATED

      """)
    expect run_command("square.csv --zero 1 --from 3 --to 2") == refused(2, "--from is above --to")
    expect run_command("square.csv --zero 1 --step 0").exit_code == 2
  })
}

const weir_and_flood: [u8] = embed "../examples/weir-and-flood.csv"
const weir_and_flood_report: [u8] = embed "../examples/weir-and-flood.txt"

test "the example rivers get the breaks that they were given" with scenarios {
  with_tool(() => {
    expect run_command("- --zero 0.2", input: weir_and_flood).stdout.bytes == weir_and_flood_report
    expect run_command("- --zero 0.2", input: single_curve).stdout
      .contains("No split earned its place.")
  })
}

// Each NAME.csv that can be rated has its whole report in NAME.txt.
const reports = embed "../test/reports/"

pub fn report_file(name: Str) -> Text {
  (_, bytes) = reports.first_where(file => file.0 == name) else panic("there's no such file")
  bytes.utf8_lossy()
}

fn expect_report(river: Str, zero_level: F64 = 0.2, options: Str = "") {
  with_tool(() => {
    expect run_command("- --zero {zero_level} {options}", input: report_file("{river}.csv"))
      == CommandResult { exit_code: 0, stdout: report_file("{river}.txt") }
  })
}

test "levels may be below the gauge's datum" with scenarios {
  expect_report("below-datum", -0.4, "--from -0.8 --to 1.6 --step 0.4")
}

test "a row repeats another however its numbers are written" with scenarios {
  expect_report("repeated-rows", options: "--from 0.5 --to 2.5 --step 0.5")
}

test "a bad gauging beyond the others is listed as a stray, and adds no breakpoint" with scenarios {
  expect_report(
    each(
      "drought-flow-halved",
      "drought-flow-tripled",
      "level-mistyped",
      "flood-flow-halved",
      "flood-flow-tripled",
    )
  )
}

test "two flows that are ten times out are both listed" with scenarios {
  expect_report("two-slips")
}

test "two flows that are ten times out leave the example river its breaks" with scenarios {
  file = weir_and_flood.utf8_lossy().replace(",5.753", ",57.53").replace(",13.67", ",136.7")
  with_tool(() => {
    output = run_command("- --zero 0.2", input: file).stdout
    expect table_in(output, "set aside").map(row => row[0]) == ["2", "3", "32"]
    others = file.replace("1.336,57.53\n", "").replace("2.100,136.7\n", "")
    equations = table_in(run_command("- --zero 0.2", input: others).stdout, "Equations")
    expect table_in(output, "Equations") == equations and equations.size == 3
  })
}

test "two slips and a smaller stray are listed together, in the file's order" with scenarios {
  expect_report("slips-and-stray", options: "--from 0.5 --to 3.5 --step 0.5")
}

test "a mistyped level among a few close ones is listed, and doesn't stretch the range"
    with scenarios {
  expect_report("narrow-level-mistyped", options: "--from 1 --to 5 --step 2")
}

test "a stray that's entered twice, once rounded, is listed twice and makes no break"
    with scenarios {
  expect_report("stray-rounded-twice")
}

test "a low-water break that six gaugings show is found" with scenarios {
  expect_report("real-low-water-break")
}

test "two or three flood or drought gaugings that would spoil the rating are listed as strays"
    with scenarios {
  expect_report(each("two-floods", "three-floods", "two-droughts"))
}

test "four floods keep their break" with scenarios { expect_report("four-floods") }

test "a breakpoint that comes from a wrong zero level gets a warning" with scenarios {
  expect_report("wrong-zero", 0.18)
}

test "a column named stage height is the level" with scenarios { expect_report("stage-height") }

test "given breakpoints are joined by least squares, in any order, and a repeat counts once"
    with scenarios {
  options = each("--break 1.8 --break 0.7", "--break 0.7 --break 1.80 --break 0.70 --break 1.8")
  expect_report("given-joined", options: options)
}

test "two floods above a given breakpoint make a thin segment" with scenarios {
  expect_report("thin-floods", options: "--break 1.8")
}

test "each end may have a thin segment, even of one gauging" with scenarios {
  expect_report("thin-ends", options: "--break 0.45 --break 2 --from 0.2 --to 3.5 --step 0.3")
}

test "setting a stray aside can leave a stretch thin" with scenarios {
  expect_report("thin-after-stray", options: "--break 1.8 --from 1.4 --to 3.4 --step 0.4")
}

test "a bad gauging at each end leaves both thin, and each is listed" with scenarios {
  expect_report("two-ends-thinned", options: "--break 0.5 --break 1.8")
}

test "a zero level isn't suggested if flow was measured below it, in a thin segment"
    with scenarios {
  expect_report("thin-below-advice", options: "--break 0.35 --from 0.4 --to 1.2 --step 0.4")
}

test "a gauging on a found breakpoint is in all of the lower segment's support" with scenarios {
  expect_report("gauging-on-break", options: "--break 1.8")
}

pub fn expect_refusal(input: Str, options: Str, message: Str) {
  with_tool(() => {
    expect run_command("- --zero 0.2 {options}", input: input) == refused(1, message)
  })
}

test "a gauging with no flow is refused, with its line" with scenarios {
  file = "level,flow\n0.35,0.271\n0.52,1.01\n0.22,0\n0.77,2.96\n"
  expect_refusal(file, "", "line 4: the flow has to be above zero")
}

test "four gaugings at two levels are refused" with scenarios {
  file = "level,flow\n0.52,1.01\n0.52,1.04\n0.77,2.96\n0.77,2.88\n"
  expect_refusal(file, "", "a rating needs gaugings at three or more different levels")
}

test "a lookup table that runs backward is a wrong option" with scenarios {
  file = "level,flow\n0.35,0.271\n0.52,1.01\n0.77,2.96\n"
  with_tool(() => {
    expect run_command("- --zero 0.2 --from 3 --to 2", input: file)
      == refused(2, "--from is above --to")
  })
}

// Returns the command's message for gaugings that it refuses, without simulating a machine.
pub fn refusal(gaugings: [Gauging], given_levels: [F64]) -> Text? {
  file = gaugings.map(gauging => "{gauging.level},{gauging.flow}\n").join("")
  _ = rate(file, rivers.plain.zero, given_levels) catch failure { return failure.message }
  none
}

// The gaugings of thin-floods.csv, up to level 1.58.
fn without_floods() -> Text { report_file("thin-floods.csv").cut_text("2.218,").0 }

test "a given breakpoint with too few gaugings beside it is refused" with scenarios {
  start = "too few gaugings beside the breakpoint at level"
  expect_refusal(without_floods(), "--break 1.8", "{start} 1.8")
  expect_refusal(report_file("thin-floods.csv"), "--break 1.3 --break 1.8", "{start} 1.3")
}

test "a thin segment in which flow doesn't rise is refused" with scenarios {
  start = "flow doesn't rise beside the breakpoint at level"
  falling = without_floods() + "2.218,7.9\n3.27,6.5\n"
  expect_refusal(falling, "--break 1.8", "{start} 1.8")
  expect_refusal(falling + "0.25,0.2\n", "--break 1.8 --break 0.3", "{start} 0.3")
}

test "a breakpoint that isn't a number above the zero level is a wrong option" with scenarios {
  level = each("0.2", "0.1", "-1", "nan", "inf", "high", "1.8 --break 0.2")
  with_tool(() => {
    result = run_command("- --zero 0.2 --break {level}", input: report_file("two-floods.csv"))
    expect result.exit_code == 2 and result.stdout == "" and result.stderr.contains("--break")
  })
}

// Rates the gaugings from standard input, with this record in logger.csv.
fn expect_flows(gaugings: Str, logged: [u8], expected: CommandResult, options: Str = "") {
  with_tool(() => {
    write_file("logger.csv", logged)
    expect run_command("- --zero 0.2 --levels logger.csv {options}", input: gaugings) == expected
  })
}

fn printed(stdout: Str) -> CommandResult { CommandResult { exit_code: 0, stdout } }

test "a record is printed with its flows, in place of the report" with scenarios {
  logged = """
    time,level
    2026-11-03 09:00,0.412
    2026-11-03 09:15,0.650
    2026-11-03 09:30,0.98
    2026-11-03 09:45,1.42
    2026-11-03 10:00,0.98
    2026-11-03 10:15,0.55

    """
  expected = """
    time,level,flow,note
    2026-11-03 09:00,0.412,0.4916,
    2026-11-03 09:15,0.650,1.910,
    2026-11-03 09:30,0.98,3.756,
    2026-11-03 09:45,1.42,6.125,
    2026-11-03 10:00,0.98,3.756,
    2026-11-03 10:15,0.55,1.214,

    """
  expect_flows(without_floods(), logged, printed(expected))
}

test "a record's flows follow given breakpoints, and its cells keep their text" with scenarios {
  logged = """
    Time,Stage (m),Remark
    "03:00",1.5,
    03:15,1.800,"At the bank, rising"
    03:30,2.45,"Said ""high\"""
    03:45,3.1,Peak

    """
  expected = """
    Time,Stage (m),Remark,flow,note
    03:00,1.5,,6.565,
    03:15,1.800,"At the bank, rising",8.238,
    03:30,2.45,"Said ""high\""",22.53,
    03:45,3.1,Peak,47.66,

    """
  expect_flows(
    report_file("thin-floods.csv"),
    logged.replace("\n", "\r\n"),
    printed(expected),
    "--break 1.8",
  )
}

test "both breaks are found when there's a gap below the floods" with scenarios {
  expect_flows(
    report_file("gap-below-floods.csv"),
    "level\n0.58\n1\n2\n3\n",
    printed("level,flow,note\n0.58,1.401,\n1,3.856,\n2,11.77,\n3,44.26,\n"),
  )
}

test "a record's flows are marked from just beyond each end of the measured range" with scenarios {
  file = "level,flow\n0.35,0.271\n0.52,1.01\n0.77,2.96\n1.1,6.48\n1.64,15.7\n2.3,29.9\n"
  logged = """
    time,level
    09:00,0.35
    10:00,0.349
    11:00,0.2
    12:00,-9999
    13:00,2.3
    14:00,2.301
    15:00,4

    """
  expected = """
    time,level,flow,note
    09:00,0.35,0.2671,
    10:00,0.349,0.2639,EXTRAPOLATED
    11:00,0.2,0,EXTRAPOLATED
    12:00,-9999,0,EXTRAPOLATED
    13:00,2.3,30.12,
    14:00,2.301,30.15,EXTRAPOLATED
    15:00,4,87.10,EXTRAPOLATED

    """
  expect_flows(file, logged, printed(expected))
}

test "the level and the flow are picked out of a spreadsheet's other columns" with scenarios {
  sheet = """
    Date,Discharge (m3/s),level (m) max,Stage_m,flow area,Remark
    2026-01-12,0.271,0.85,0.35,3,"Waded, calm"
    2026-02-12,1.01,1.02,0.52,4,"Waded, calm"
    2026-03-12,2.96,1.27,0.77,5,"Waded, calm"
    2026-04-12,6.48,1.60,1.1,6,"Waded, calm"
    2026-05-12,15.7,2.14,1.64,7,"Waded, calm"
    2026-06-12,29.9,2.80,2.3,8,"Waded, calm"
    ,,,,,

    """
  expect_flows(
    sheet.replace("\n", "\r\n"),
    "time,level\n09:00,0.6\n10:00,1.25\n",
    printed("time,level,flow,note\n09:00,0.6,1.547,\n10:00,1.25,8.707,\n"),
  )
}

test "a level that's blank or isn't a number gets a note, and no flow" with scenarios {
  logged = "time,level\n09:00,0.81\n09:15,\n\n09:30,NaN\n09:45,fault\n10:00,0.84\n"
  expected = """
    time,level,flow,note
    09:00,0.81,2.870,
    09:15,,,no level
    09:30,NaN,,no level
    09:45,fault,,no level
    10:00,0.84,3.025,

    """
  expect_flows(without_floods(), logged, printed(expected))
}

test "the record may be standard input" with scenarios {
  with_tool(() => {
    write_file("river.csv", without_floods())
    expect run_command("river.csv --zero 0.2 --levels -", input: "level\n1.25\n0.5\n")
      == printed("level,flow,note\n1.25,5.198,\n0.5,0.9194,\n")
    expect run_command("river.csv --zero 0.2 --levels -", input: "level\n1,25\n")
      == refused(2, "standard input: line 2: the row has the wrong number of cells")
  })
}

test "a record that can't be read is refused, with its name and any bad line" with scenarios {
  (logged, problem) = each(
    ("time,temperature\n09:00,7.5\n", "the header needs exactly one column named level or stage"),
    (
      "time,level\n09:00,0.81\n09:15,0,82\n09:30,0.84\n",
      "line 3: the row has the wrong number of cells",
    ),
    ("time,level\n09:00,0.81\n09:15,\"0.82\n09:30,0.84\n", "a quote isn't closed, on line 3"),
  )
  expect_flows(without_floods(), logged, refused(2, "logger.csv: {problem}"))
}

test "a record of minimums, maximums and means has no level column" with scenarios {
  expect_flows(
    single_curve.utf8_lossy(),
    "date,level_min,level_max,level_mean\n2026-11-03,0.5,2.4,1.2\n",
    refused(2, "logger.csv: the header needs exactly one column named level or stage"),
  )
}

test "columns of minimums are ignored beside the level and the flow" with scenarios {
  rows = single_curve.utf8_lossy().lines()[1..].map(row => row.replace(",", ",0.1,")).join("\n")
  expect_flows(
    "level,flow_min,flow_l_min\n" + rows,
    "date,level,level_min,level_max\n2026-11-03,1.2,0.5,2.4\n",
    printed("date,level,level_min,level_max,flow,note\n2026-11-03,1.2,0.5,2.4,8.089,\n"),
  )
}

test "a missing record is refused, unless the gaugings are refused first" with scenarios {
  with_tool(() => {
    expect run_command("square.csv --zero 1 --levels x")
      == refused(2, "\"x\": no such file or folder")
    expect run_command("square.csv --zero 2 --levels x") == run_command("square.csv --zero 2")
  })
}

test "--levels can't go with the lookup table's options, or share standard input" with scenarios {
  with_tool(() => {
    for option in ["--from 2", "--to 3", "--step 0.1"] {
      expect run_command("square.csv --zero 1 --levels - {option}", input: "level\n2\n")
        == refused(2, "--levels can't be used with --from, --to or --step (see --help)")
    }

    expect run_command("- --zero 1 --levels -", input: square)
      == refused(2, "FILE and --levels can't both be - (see --help)")
  })
}

test "a record gets the flows and marks of the report's lookup table" with scenarios {
  (river, options) = each(
    ("flood-flow-tripled", "--zero 0.2"),
    ("two-droughts", "--zero 0.2"),
    ("wrong-zero", "--zero 0.18"),
    ("given-joined", "--zero 0.2 --break 0.7 --break 1.8"),
    ("thin-ends", "--zero 0.2 --break 0.45 --break 2"),
  )
  with_tool(() => {
    write_file("river.csv", report_file("{river}.csv"))
    output = run_command("river.csv {options} --from 0 --to 6 --step 0.02").stdout
    lookup = table_in(output, "Lookup table")
    logged = lookup.map(row => "{row[0]}\n").join("")
    expected = lookup.map(row => "{row[0]},{row[1]},{row.get(2) else ""}\n").join("")
    expect lookup.size == 301
    expect run_command("river.csv {options} --levels -", input: "level\n" + logged)
      == printed("level,flow,note\n" + expected)
  })
}

// Returns the words of each row of the table whose title ends like this. A row starts with a
// number.
fn table_in(output: Str, title: Str) -> List<List<Str>> {
  lines = output.lines()
  start = lines.find_where(line => line.ends_with(title)) else return []
  rows = lines[start + 2..].map(line => line.words().list())
  copy rows[..rows.find_where(row => row.is_empty() or row[0].to_float() is none) else rows.size]
}

// The proofs start after the file is read, and stop before the tables are laid out. This goes from
// text to text.
test "the printed range, strays and marks agree with the file" with scenarios {
  river = each(rivers.plain, rivers.compound)
  var rng = random.new(each(0..10))
  var pairs = river.gauge_on_visits(40, 40, 0.03, edit rng).map(each => (each.level, each.flow))
  for share in [-0.1 - 0.2 * rng.float(), rng.float(), 1.1 + 0.2 * rng.float()] {
    level = river.level_at(share)
    pairs.push((level, river.flow(level) * 10.0.powi(pairs.size - 39)))
  }

  rng.shuffle(edit pairs)
  file = pairs.map(((level, flow)) => "{level},{flow}\n").join("")
  with_tool(() => {
    output = run_command("- --zero {river.zero} --from -1 --to 5 --step 0.01", input: file).stdout
    strays = table_in(output, "set aside")
    used =
      List.filled_by(pairs.size, i => i).filter(i => not strays.any(row => row[0] == "{i + 1}"))
    levels = used.map(i => pairs[i].0).sorted_by(level => level)
    (low, high) = (levels[0], levels[levels.size - 1])
    expect output.starts_with("Rating from {used.size} gaugings")
    expect strays.size > 0 and used.size + strays.size == pairs.size
    expect output.contains("\nMeasured range: {low} to {high}. ")
    for row in strays {
      line = row[0].to_int() else panic("the row starts with its line")
      expect (number(row[1]), number(row[2])) == pairs[line - 1]
      expect (row.last() == "EXTRAPOLATED") == not (low <= number(row[1]) <= high)
    }

    lookup = table_in(output, "Lookup table")
    expect lookup.size == 601
    for row in lookup {
      expect (row.last() == "EXTRAPOLATED") == not (low <= number(row[0]) <= high)
    }

    joins = table_in(output, "Breakpoints").map(row => number(row[0]))
    expect table_in(output, "Equations").map(row => number(row[1])) == [low] + joins
    expect table_in(output, "Equations").map(row => number(row[2])) == joins + [high]
  })
}
