import random

fn node(level: F64, flow: F64) -> Node { Node { level, log_flow: flow.ln() } }

// Flow is 3 (level - 1)^2 up to 3, and 1.5 (level - 1)^3 from there.
fn weir() -> Curve {
  Curve.through([node(2.0, 3.0), node(3.0, 12.0), node(5.0, 96.0)], 1.0) else panic("it rises")
}

test "each segment is a power of the depth" {
  expect weir().breakpoints() == [3.0]
  expect weir().line(0).slope.is_near(2.0, 1e-12) and weir().line(1).slope.is_near(3.0, 1e-12)
  (level, flow) = each((1.5, 0.75), (2.5, 6.75), (3.0, 12.0), (4.0, 40.5), (11.0, 1500.0))
  expect weir().read(level).flow.is_near(flow, 1e-9)
}

test "only levels beyond the measured range are extrapolated" {
  expect not weir().read(each(2.0, 3.0, 5.0)).is_extrapolated
  expect weir().read(each(2.0.nextafter(0.0), 5.0.nextafter(9.0))).is_extrapolated
}

test "nothing flows at or below the zero level" {
  expect weir().read(each(1.0, -4.0)) == Reading { flow: 0.0, is_extrapolated: true }
}

test "nodes that don't rise make no curve" {
  last = each(node(3.0, 3.0), node(3.0, 2.0), node(2.0, 4.0), node(3.0, F64.nan()))
  expect Curve.through([node(1.5, 1.0), node(2.0, 3.0), last], 1.0) is none
  expect Curve.through([node(2.0, 3.0)], 1.0) is none
  expect Curve.through([node(1.0, 1.0), node(2.0, 3.0)], 1.0) is none
}

test "flow rises all the way, and doesn't jump at a join" (seed: u32) {
  var rng = random.new(seed), nodes: List<Node> = [node(0.1, 0.01)]
  for i in 0..rng.between(1, 6) {
    level = nodes[i].level + 0.05 + rng.float()
    nodes.push(Node { level, log_flow: nodes[i].log_flow + 0.01 + 3.0 * rng.float() })
  }

  curve = Curve.through(nodes, 0.0) else panic("it rises")
  for i in 0..800 {
    expect curve.read(F64(i) / 100.0).flow < curve.read(F64(i + 1) / 100.0).flow
  }

  for level in curve.breakpoints() {
    expect curve.log_flow(level.nextafter(0.0)).is_near(curve.log_flow(level), 1e-11)
  }
}
