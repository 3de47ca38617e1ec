import random
import ./gaugings { pairs, refusal }

test "a column whose name only starts like the flow's is ignored" {
  expect pairs("level,flow,flow meter\n1,2,A\n") == [(1.0, 2.0)]
}

test "a flow area isn't rated as if it were the flow" {
  expect refusal("stage,flow area,Q\n1,2,3\n") == (1, :no_columns)
}

test "a unit may follow a name, but can't come before it" {
  unit = each(" m3/hr", " m3 s-1", " m\u{fffd}/s", "\u{a0}(gallons a day)", ":")
  expect pairs("level_m_AOD,flow{unit},d_stage,in flow\n1,2,3,4\n") == [(1.0, 2.0)]
}

// Draws a title for a quantity, in one of the ways that people write them.
fn draw_title(quantity: Str, units: [Str], edit rng: random.Rng) -> Text {
  unit = units[rng.below(units.size)]
  endings: List<Text> = ["", " ({unit})", "[{unit}]", " {unit}", " in {unit}"]
  title = (quantity + endings[rng.below(endings.size)]).replace(" ", [" ", "_", "."][rng.below(3)])
  if rng.chance(0.5) { title.upper_ascii() } else { title }
}

fn sheet_of(columns: [(Text, Int)]) -> Text {
  columns.map(column => column.0).join(",") + "\n" + columns.map(column => "{column.1}").join(",")
}

test "no other column changes what's read, or stands in for one that's missing" (seed: u32) {
  var rng = random.new(seed)
  var columns: List<(Text, Int)> = [
    (
      draw_title(each("level", "stage", "stage height"), ["m", "cm", "mm", "ft", "mAOD"], edit rng),
      1,
    ),
    (
      draw_title(
        each("flow", "flow rate", "discharge"),
        ["m3/s", "m³/s", "m3s", "l/s", "cfs"],
        edit rng,
      ),
      2,
    ),
  ]
  for name in ["level", "stage", "stage height", "flow", "discharge"] {
    for other in rng.sample([" area", " error", " change", " meter", " cd", " %", " 2", "ing"], 2) {
      columns.push((draw_title(name + other, ["m", "m2", "m/s"], edit rng), 3))
    }
  }

  rng.shuffle(edit columns)
  expect pairs(sheet_of(columns)) == [(1.0, 2.0)]
  missing = each(1, 2)
  expect refusal(sheet_of(columns.filter(column => column.1 != missing))) == (1, :no_columns)
}

// Draws a title for a day's least, greatest or average reading, with any unit before or after that.
fn draw_summary(quantity: Str, summary: Str, units: [Str], edit rng: random.Rng) -> Text {
  title = draw_title(quantity, units, edit rng)
  if rng.chance(0.5) {
    title + [" ", "_", "-", ", "][rng.below(4)] + summary
  } else {
    draw_title("{quantity} {summary}", units, edit rng)
  }
}

test "no summary of the level or the flow is read in its place, or gets in its way" (seed: u32) {
  var rng = random.new(seed)
  level_units = ["m", "mm", "ft", "mAOD"]
  flow_units = ["m3/s", "l/s", "cfs", "l/min", "l per min", "m³ min", "ft3_min", "ML/d"]
  var columns: List<(Text, Int)> = [
    (draw_title("level", level_units, edit rng), 1),
    (draw_title("flow", flow_units, edit rng), 2),
  ]
  for summary in rng.sample(["min", "Min", "max", "mean"], rng.between(1, 3)) {
    columns.push((draw_summary(each("level", "stage"), summary, level_units, edit rng), 3))
    columns.push((draw_summary("discharge", summary, flow_units, edit rng), 3))
  }

  rng.shuffle(edit columns)
  quoted = columns.map(((title, value)) => ("\"{title}\"", value))
  expect pairs(sheet_of(quoted)) == [(1.0, 2.0)]
  missing = each(1, 2)
  expect refusal(sheet_of(quoted.filter(column => column.1 != missing))) == (1, :no_columns)
}

test "min is a unit only in brackets, or after a flow's volume" {
  for title in ["level_l_min", "level per min", "level (l) min", "level m/min"] {
    expect refusal("{title},flow\n1,2\n") == (1, :no_columns)
  }

  for title in ["flow per min", "flow_m_min", "flow_min_l", "flow l min min"] {
    expect refusal("level,{title}\n1,2\n") == (1, :no_columns)
  }

  for title in ["flow (min)", "flow [gal/min]", "flow (l) per min", "flow (l/min) at weir"] {
    expect pairs("level (15 min),{title}\n1,2\n") == [(1.0, 2.0)]
  }
}
