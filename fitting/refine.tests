import random
import ./helpers { has_just, measured, shape_with, true_poles }

test "pruning settles the true poles, and removes the false ones" {
  samples = measured(1e-3, each(0..10))
  start = true_poles.map(pole => pole + 0.02) + [Complex { re: 0.1, im: 0.01 }, Complex { re: 2.0 }]
  curve = pruned(Curve(samples, shape_with(start, samples)), Judge(samples, 5, 0.0))
  expect has_just(curve.form, true_poles, 1e-3)
}

test "a constant grows to have the true poles, and no further" {
  samples = measured(1e-3, each(0..10))
  (judge, search) = (Judge(samples, 5, 0.0), Search(samples, 0.0, 20, :plain))
  var curve = Curve(samples, shape_with([], samples))
  while with_more_poles(curve, judge, search) is some(next) { curve = next }
  expect has_just(curve.form, true_poles, 1e-3) and 1.2e-3 < judge.noise(curve) < 1.6e-3
}

test "noise that drifts isn't taken for a crowd of peaks, whatever the tolerance" {
  var rng = random.new(each(0..10)), drift = 0.0, samples = measured(0.0, 0)
  for edit sample in samples {
    drift = 0.8 * drift + 0.002 * rng.normal()
    sample.value += drift
  }

  search = Search(samples, each(0.0, 0.005), 20, :plain)
  judge = Judge(samples, 5, search.goal.allowed)
  expect with_clear_peaks(Curve(samples, shape_with(true_poles, samples)), judge, search) is none
}
