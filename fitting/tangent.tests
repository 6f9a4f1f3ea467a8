import ./helpers { has_just, measured, shape_with, true_poles }

test "a step mends displaced poles, and gains what it foresaw" {
  samples = measured(1e-6, each(0..5))
  curve = Curve(samples, shape_with(true_poles.map(pole => pole + 1e-3), samples))
  tangent = Tangent(samples, curve)
  next = Curve(samples, tangent.step(1.0))
  expect has_just(next.form, true_poles, 3e-5)
  expect ((curve.squares - next.squares) / tangent.gain).is_near(1.0, 0.01)
}

test "a false pole costs only noise to remove, and a true one far more" {
  samples = measured(1e-3, each(0..5))
  extra = Complex { re: 0.1, im: 0.02 }
  tangent = Tangent(samples, Curve(samples, shape_with(true_poles + [extra], samples)))
  expect tangent.cost([extra]) < 30e-6
  expect has_just(tangent.without([extra]), true_poles, 1e-3)

  // This takes a curve with no spare pole, which would just move to where the true one was.
  bare = Tangent(samples, Curve(samples, shape_with(true_poles, samples)))
  expect bare.cost(true_poles[..1]) > 0.1
}
