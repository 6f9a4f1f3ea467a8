fn kept(points: [F64], values: [F64]) -> List<Size> {
  samples = distinct_samples(points.map(re => Complex { re }), values.map(re => Complex { re }))
  samples.map(sample => sample.index)
}

expect kept([3.0, 1.0, 3.0, 2.0], [7.0, 7.0, 7.0, 8.0]) == [0, 1, 3]
expect kept([], []) fails :empty
expect kept([1.0, 2.0], [1.0]) fails :sizes_differ(2, 1)
expect kept([1.0, F64.nan()], [1.0, 2.0]) fails :not_finite(1)
expect kept([1.0, 2.0], [F64.infinity(), 2.0]) fails :not_finite(0)
expect kept([1.0, 2.0, 1.0], [5.0, 6.0, 7.0]) fails :conflict(0, 2)
expect kept([0.0, -0.0], [5.0, 6.0]) fails :conflict(0, 1)

test "points that differ only in their imaginary parts are distinct" {
  points = [Complex { re: 1.0, im: 1.0 }, Complex { re: 1.0, im: -1.0 }]
  expect distinct_samples(points, points).size == 2
}
