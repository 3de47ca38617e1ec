// The rating curve: straight lines from node to node on the logarithmic scales. Neighboring
// segments share a node, so there's no way to write down a jump.
import ./log_scale { log_depth }
import ./regression { Line }

pub data Node { level: F64, log_flow: F64 }

// The first and last nodes are at the ends of the measured range, and the rest are breakpoints.
pub type Curve { pub readonly zero_level: F64, pub readonly nodes: List<Node> }
  claim @nodes.size >= 2
  claim @zero_level < @nodes[0].level
  claim every i in 1..@nodes.size {
    @nodes[i - 1].level < @nodes[i].level and @nodes[i - 1].log_flow < @nodes[i].log_flow
  }

pub data Reading { flow: F64, is_extrapolated: Bool }

// Returns none unless both level and flow rise from each node to the next.
pub fn Curve.through(nodes: [Node], zero_level: F64) -> Curve? {
  claim if result is some(curve) {
    identical(curve.nodes[..], nodes) and identical(curve.zero_level, zero_level)
  }

  if nodes.size < 2 or not (zero_level < nodes[0].level) { return none }
  for i in 1..nodes.size {
    rises = nodes[i - 1].level < nodes[i].level and nodes[i - 1].log_flow < nodes[i].log_flow
    if not rises { return none }
  }

  Curve { zero_level, nodes }
}

pub fn Curve.segment_count(self) -> Size { @nodes.size - 1 }
pub fn Curve.lowest(self) -> F64 { @nodes[0].level }
pub fn Curve.highest(self) -> F64 { @nodes[@nodes.size - 1].level }
pub fn Curve.breakpoints(self) -> List<F64> { @nodes[1..@nodes.size - 1].map(node => node.level) }

// The slope is the segment's exponent, and the intercept is the logarithm of its coefficient.
pub fn Curve.line(self, segment: Size) -> Line {
  require segment < @segment_count()

  line_between(@nodes[segment], @nodes[segment + 1], @zero_level)
}

pub fn line_between(low: Node, high: Node, zero_level: F64) -> Line {
  start = log_depth(low.level, zero_level)
  slope = (high.log_flow - low.log_flow) / (log_depth(high.level, zero_level) - start)
  Line { slope, intercept: low.log_flow - slope * start }
}

pub fn Curve.read(self, level: F64) -> Reading {
  claim result.is_extrapolated == not (@nodes[0].level <= level <= @nodes[@nodes.size - 1].level)

  flow = if level <= @zero_level { 0.0 } else { @log_flow(level).exp() }
  Reading { flow, is_extrapolated: not (@lowest() <= level <= @highest()) }
}

// Beyond the measured range, the first and last segments carry on.
pub fn Curve.log_flow(self, level: F64) -> F64 {
  segment = @nodes[1..@nodes.size - 1].count(node => node.level <= level)
  @line(segment).at(@log_depth(level))
}

pub fn Curve.log_depth(self, level: F64) -> F64 { log_depth(level, @zero_level) }
