// Measures how far a point is from other points' curve, for all the kinds of bad gauging. Points
// are always in order of x.
import ./chance { Chance, chance_of_gain, in_any_of, significance, variance }
import ./fit { Point }
import ./join { Joined }

// With fewer others than this, it's unclear which gauging is the odd one out.
pub const least_other_levels = 4

// `gain` is how much a point would add to the error of some other points' curve. `overall` is their
// variance, with `freedom` degrees of freedom, and `nearby` is that of the point's neighbors.
pub data Miss { gain: F64, overall: F64, freedom: Int, nearby: F64 }

pub fn Miss.of(point: Point, others: [Point], joined: Joined) -> Miss {
  gain =
    (point.y - joined.at(point.x)).powi(2) / (1.0 + joined.segment_at(point.x).leverage(point.x))
  freedom = others.size - joined.parameter_count()
  overall = variance(joined.error, freedom)
  Miss { gain, overall, freedom, nearby: variance_near(others, point, joined) }
}

// This tests one parameter where `chance_of_gain` allows for two, so it errs toward keeping points.
pub fn Miss.chance(self) -> Chance { chance_of_gain(@gain, max(@overall, @nearby), @freedom) }

pub fn Miss.is_too_far(self, point_count: Size) -> Bool {
  in_any_of(point_count, @chance()) <= significance
}

const neighbors_each_side = 5

// Gaugings at low water or in floods often scatter more than the rest, without being strays.
fn variance_near(points: [Point], middle: Point, joined: Joined) -> F64 {
  index = points.partition_point(point => (point.x, point.y) < (middle.x, middle.y))
  neighbors = points[..index].last_items(neighbors_each_side)
    + points[index..].first_items(neighbors_each_side)
  typical_miss(neighbors, joined).powi(2)
}

// The median size of a normal variable, in standard deviations.
const normal_median = 0.6745

// The points' standard deviation about a curve. The median keeps a stray from counting as scatter.
pub fn typical_miss(points: [Point], joined: Joined) -> F64 {
  misses = points.map(point => (point.y - joined.at(point.x)).abs()).sorted_by(miss => miss)
  misses[misses.size / 2] / normal_median
}
