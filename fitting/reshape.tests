import ./helpers { has_just, measured, shape_with, true_poles }

test "adding a pole, removing one or moving a support point leaves the other poles" {
  samples = measured(0.0, 0)
  shape = shape_with(true_poles, samples)
  expect has_just(shape, true_poles, 1e-14)
  expect has_just(without_poles(shape, true_poles[..1]), true_poles[1..], 1e-14)

  other = moved(shape, samples[37], samples[150])
  expect has_just(other, true_poles, 1e-14)
  expect other.support.map(sample => sample.index) == [0, 74, 150]
}
