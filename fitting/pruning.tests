import ./helpers { has_just, measured, shape_with, true_poles }

test "pruning settles the true poles, and removes the false ones" {
  samples = measured(1e-3, each(0..10))
  start = true_poles.map(pole => pole + 0.02) + [Complex { re: 0.1, im: 0.01 }, Complex { re: 2.0 }]
  curve = pruned(Curve(samples, shape_with(start, samples)), Judge(samples, 5, 0.0))
  expect has_just(curve.form, true_poles, 1e-3)
}
