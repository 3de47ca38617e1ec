test "a point is isolated when it lies apart from the rest of its own segment" {
  xs = [-9.0] + List.filled_by(60, i => F64(i) / 10.0) + [9.0]
  points = xs.map(x => Point { x, y: x })
  expect isolated(points, [2.95]) == [0, 61]
  expect isolated(points[1..61], [2.95]).is_empty()
  expect isolated(points[1..61], [0.35]).sorted() == [0, 1, 2, 3]
}
