import ./helpers { has_just, measured, shape_with, swept, system_poles, system_with, true_poles }

test "adding a pole, removing one or moving a support point leaves the other poles" {
  samples = measured(0.0, 0)
  shape = shape_with(true_poles, samples)
  expect has_just(shape, true_poles, 1e-14)
  expect has_just(without_poles(shape, true_poles[..1]), true_poles[1..], 1e-14)

  other = moved(shape, samples[37], samples[150])
  expect has_just(other, true_poles, 1e-14)
  expect other.support.map(sample => sample.index) == [0, 74, 150]
}

test "a mirrored form gains and loses a real pole or a whole pair" {
  poles = each(system_poles[..], system_poles[1..])
  extra = each(Complex { re: -0.5 }, Complex { re: -0.1, im: 0.9 })
  grown = with_pole(system_with(poles), extra, swept(poles)[180])
  expect has_just(grown, poles + [extra], 1e-11)
  expect has_just(without_poles(grown, poles[..1]), poles[1..] + [extra], 1e-11)
  expect without_poles(grown, poles + [extra]).degree() == 0
}

test "a mirrored form is the same function through other support points" {
  samples = swept(system_poles)
  other = remade(system_with(system_poles), [samples[each(0, 10)], samples[60], samples[130]], 5)
  expect other.worst_miss(samples) < 1e-12
}
