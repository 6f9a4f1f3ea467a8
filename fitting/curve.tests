import ./helpers { has_just, measured, shape_with, swept, system_poles, system_with, true_poles }

test "with the true poles, a curve misses by just the noise" {
  samples = measured(1e-3, each(0..5))
  curve = Curve(samples, shape_with(true_poles, samples))
  expect 300e-6 < curve.squares < 500e-6 and curve.worst_miss() < 5e-3
  for i, sample in samples {
    expect (curve.form.at(sample.point) + curve.misses[i]).distance_to(sample.value) < 1e-13
  }
}

test "an anchored curve passes through samples, and stays within the noise of where it was" {
  samples = measured(1e-3, each(0..20))
  curve = Curve(samples, shape_with(true_poles, samples))
  form = curve.anchored(samples)
  expect has_just(form, true_poles, 1e-12) and form.support.all(node => node == samples[node.index])
  for sample in samples {
    expect form.at(sample.point).distance_to(curve.form.at(sample.point)) < 1.5e-3
  }
}

test "a curve grows where it lacks a pole" {
  samples = measured(1e-3, 0)
  lacking = Curve(samples, shape_with(true_poles[..1], samples))
  expect lacking.grown(samples) is some(grown) and grown.squares < 0.1 * lacking.squares
}

// Scaling can round different points to the same float.
test "a curve doesn't grow onto a point that it already has" {
  samples = List.filled_by(6, index => {
    Sample { index, point: Complex { re: F64(index % 2) }, value: Complex { re: F64(index) } }
  })

  expect Curve(samples, shape_with([], samples)).grown(samples) is none
}

test "a mirrored curve misses by just the noise, and stays within it when it's anchored" {
  poles = system_poles[each(0, 1)..]
  samples = swept(poles, 1e-3, each(0..10))
  curve = Curve(samples, system_with(poles))
  expect 300e-6 < curve.squares < 500e-6

  form = curve.anchored(samples)
  expect has_just(form, poles, 1e-11) and form.support.all(node => node == samples[node.index])
  for sample in samples {
    expect form.at(sample.point).distance_to(curve.form.at(sample.point)) < 1.5e-3
  }
}

test "a mirrored curve grows beside 0 without a support point there" {
  var samples = swept([])
  samples[each(0, 1)].value += 1.0
  expect Curve(samples, system_with([])).grown(samples) is some(grown)
    and grown.form.support.all(node => node.index != 0)
}
