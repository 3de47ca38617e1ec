import ./gaugings
import ./rivers

// The lines inside the frame, from the top down.
fn frame_of(rating: Rating) -> List<Text> {
  plot(rating).lines().filter(line => line.ends_with("|")).map(line => copy line)
}

test "an exact power law runs from corner to corner, with every departure at zero" {
  frame = frame_of(Rating.of(gaugings.parse("1,1\n10,100\n100,10000", 0.0), 0.0))
  expect frame.size == height
  expect frame[0].starts_with("100.0 |") and frame[0].ends_with("o| |        o        |")
  expect frame[10].starts_with(" 10.0 |") and frame[10].count("o") == 2
  expect frame[20].starts_with("  1.0 |o") and frame[20].ends_with(" | |        o        |")
}

test "each breakpoint has a labeled rule" {
  frame = frame_of(Rating.of(rivers.compound.gauge(60, 0.0, 1), rivers.compound.zero))
  rules = frame.filter(line => line.contains("---"))
  expect rules.map(line => copy line.cut('|').0.trim()) == ["1.4", "0.2", "-0.25"]
}

test "a stray is drawn at the edge, unless it's beyond the measured range" {
  river = rivers.plain
  typos = [river.gauging(98, 1.0, 1e6), river.gauging(99, 30.0, 1.0)]
  rating = Rating.of(river.gauge(30, 0.02, 1) + typos, river.zero)
  expect rating.set_aside.size == 2
  [marked] = frame_of(rating).filter(line => line.contains("x")) else panic("one row has a stray")
  expect marked.count("x|") == 2
}

expect departure_label(1.25.ln()) == "+25%" and departure_label(-(1.25.ln())) == "-20%"
expect departure_label(1000.0) == "x10^434.3"
