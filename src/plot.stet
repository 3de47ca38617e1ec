// Draws the gaugings and the curve on logarithmic scales, where each segment is straight, with
// level going up the page as gaugers draw it. Only the measured range is drawn, so nothing is
// extrapolated.
import ./gaugings { Gauging }
import ./numbers { significant }
import ./rating { Rating }

const height = 21
const curve_width = 46
const departure_width = 17

// The departures' scale is never finer than 1%, so that rounding isn't drawn as scatter.
const least_reach = 0.01

// Spreads the numbers from `low` to `high` over some cells.
type Axis { low: F64, high: F64, cells: Size }

fn Axis.cell(self, value: F64) -> Size {
  ((value - @low) / (@high - @low) * F64(@cells - 1)).round().to_int_clamped(0, @cells - 1)
}

fn Axis.value(self, cell: F64) -> F64 { @low + (@high - @low) * cell / F64(@cells - 1) }

type Row { label: Text = "", curve: Text, departures: Text }

pub fn plot(rating: Rating) -> Text {
  curve = rating.curve
  log_flows = rating.used.map(gauging => gauging.point.y) + curve.nodes.map(node => node.log_flow)
  reach = max(most(rating.used.map(gauging => departure(rating, gauging).abs())), least_reach)
  depths = Axis {
    low: curve.log_depth(curve.lowest()),
    high: curve.log_depth(curve.highest()),
    cells: height,
  }

  flows = Axis { low: -most(log_flows.map(y => -y)), high: most(log_flows), cells: curve_width }
  departures = Axis { low: -reach, high: reach, cells: departure_width }

  var rows = empty_rows(rating, depths)
  for step in 0..=8 * (height - 1) {
    x = depths.value(F64(step) / 8.0)
    y = curve.line(rating.knots().count(knot => knot < x)).at(x)
    draw(edit rows[depths.cell(x)].curve, flows.cell(y), ".")
  }

  // A stray that's off the side of a panel is drawn at its edge.
  strays = rating.set_aside.filter(stray => not curve.read(stray.level).is_extrapolated)
  for (gaugings, mark) in [(rating.used[..], "o"), (strays[..], "x")] {
    for gauging in gaugings {
      edit row = rows[depths.cell(gauging.point.x)]
      draw(edit row.curve, flows.cell(gauging.point.y), mark)
      draw(edit row.departures, departures.cell(departure(rating, gauging)), mark)
    }
  }

  framed(rows, flows, reach)
}

fn most(numbers: [F64]) -> F64 { numbers.max() else panic("a rating has gaugings") }

fn departure(rating: Rating, gauging: Gauging) -> F64 {
  gauging.point.y - rating.curve.log_flow(gauging.level)
}

fn draw(edit line: Text, cell: Size, mark: Str) { line = line[..cell] + mark + line[cell + 1..] }

// Returns the rows from the bottom up, with their labels and a rule across each breakpoint.
fn empty_rows(rating: Rating, depths: Axis) -> List<Row> {
  curve = rating.curve
  var rows = List.filled(height, Row.filled_with(" "))

  // Two more digits than the range has, as in 0.35 to 3.50.
  places = (2.0 - (curve.highest() - curve.lowest()).log10().floor()).to_int_clamped(0, 15)
  for cell in 0..height by 5 {
    rows[cell].label = (curve.zero_level + depths.value(F64(cell)).exp()).to_fixed(places)
  }

  for level in curve.breakpoints() {
    rows[depths.cell(curve.log_depth(level))] = Row { ..Row.filled_with("-"), label: "{level}" }
  }

  rows
}

fn Row.filled_with(fill: Str) -> Row {
  side = fill.repeat(departure_width / 2)
  Row { curve: fill.repeat(curve_width), departures: "{side}:{side}" }
}

fn framed(rows: [Row], flows: Axis, reach: F64) -> Text {
  margin = max(rows.map(row => row.label.size).max() else 0, "level".size)
  blank = " ".repeat(margin)
  var text = "Plot on log scales (o gauging, x stray, . curve, --- breakpoint)\n"
  text.add("{"level".pad_start(margin)}  {" ".repeat(curve_width)}   off the curve by\n")
  for _, row in reverse rows {
    text.add("{row.label.pad_start(margin)} |{row.curve}| |{row.departures}|\n")
  }

  text.add("{blank} +{"-".repeat(curve_width)}+ +{"-".repeat(departure_width)}+\n")
  flow_scale =
    spread(significant(flows.low.exp(), 3), "flow", significant(flows.high.exp(), 3), curve_width)
  (below, above) = (departure_label(-reach), departure_label(reach))
  text + "{blank}  {flow_scale}   {spread(below, "0", above, departure_width)}\n"
}

// A percentage says little about a departure of several times the flow, and may overflow.
fn departure_label(departure: F64) -> Text {
  if departure.abs() > 1.0 { return "x10^{(departure / 10.0.ln()).to_fixed(1)}" }
  "{if departure > 0.0 { "+" } else { "" }}{significant(100.0 * departure.expm1(), 2)}%"
}

// Puts labels at the left, the middle and the right of a line.
fn spread(left: Str, middle: Str, right: Str, width: Size) -> Text {
  start = "{left} ".pad_end((width - middle.size) / 2) + middle
  start + " {right}".pad_start(max(width - start.size, 0))
}
