import ./helpers { measured, shape_with, swept, system_with, true_poles }

test "with the true poles, a curve misses by just the noise" {
  samples = measured(1e-3, each(0..5))
  curve = Curve(samples, shape_with(true_poles, samples))
  expect 300e-6 < curve.squares < 500e-6 and curve.worst_miss() < 5e-3
  for i, sample in samples {
    expect (curve.form.at(sample.point) + curve.misses[i]).distance_to(sample.value) < 1e-13
  }
}

test "a curve grows where it lacks a pole" {
  samples = measured(1e-3, 0)
  lacking = Curve(samples, shape_with(true_poles[..1], samples))
  expect lacking.grown(samples) is some(grown) and grown.squares < 0.1 * lacking.squares
}

// Scaling can round different points to the same float.
test "a curve doesn't grow onto a point that it already has" {
  samples = List.filled_by(6, index => {
    Sample { index, point: Complex { re: F64(index % 2) }, value: Complex { re: F64(index) } }
  })

  expect Curve(samples, shape_with([], samples)).grown(samples) is none
}

test "a mirrored curve grows beside 0 without a support point there" {
  var samples = swept([])
  samples[each(0, 1)].value += 1.0
  expect Curve(samples, system_with([])).grown(samples) is some(grown)
    and grown.form.support.all(node => node.index != 0)
}
