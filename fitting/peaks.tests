import random
import ./helpers { measured, shape_with, true_poles }

test "noise that drifts isn't taken for a crowd of peaks, whatever the tolerance" {
  var rng = random.new(each(0..10)), drift = 0.0, samples = measured(0.0, 0)
  for edit sample in samples {
    drift = 0.8 * drift + 0.002 * rng.normal()
    sample.value += drift
  }

  search = Search(samples, each(0.0, 0.005), 20, :plain)
  judge = Judge(samples, 5, search.goal.allowed)
  expect with_clear_peaks(Curve(samples, shape_with(true_poles, samples)), judge, search) is none
}
