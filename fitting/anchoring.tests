import ./helpers { has_just, measured, shape_with, swept, system_poles, system_with, true_poles }

test "an anchored curve passes through samples, and stays within the noise of where it was" {
  samples = measured(1e-3, each(0..20))
  curve = Curve(samples, shape_with(true_poles, samples))
  form = anchored(curve, samples)
  expect has_just(form, true_poles, 1e-12) and form.support.all(node => node == samples[node.index])
  for sample in samples {
    expect form.at(sample.point).distance_to(curve.form.at(sample.point)) < 1.5e-3
  }
}

test "a mirrored curve misses by just the noise, and stays within it when it's anchored" {
  poles = system_poles[each(0, 1)..]
  samples = swept(poles, 1e-3, each(0..10))
  curve = Curve(samples, system_with(poles))
  expect 300e-6 < curve.squares < 500e-6

  form = anchored(curve, samples)
  expect has_just(form, poles, 1e-11) and form.support.all(node => node == samples[node.index])
  for sample in samples {
    expect form.at(sample.point).distance_to(curve.form.at(sample.point)) < 1.5e-3
  }
}
