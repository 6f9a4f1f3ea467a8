import ./helpers { has_just, measured, shape_with, true_poles }

test "a constant grows to have the true poles, and no further" {
  samples = measured(1e-3, each(0..10))
  (judge, search) = (Judge(samples, 5, 0.0), Search(samples, 0.0, 20, :plain))
  var curve = Curve(samples, shape_with([], samples))
  while with_more_poles(curve, judge, search) is some(next) { curve = next }
  expect has_just(curve.form, true_poles, 1e-3) and 1.2e-3 < judge.noise(curve) < 1.6e-3
}
