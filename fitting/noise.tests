import random

// Gauges a function's values as the misses of a fit that's zero everywhere.
fn noise_of(count: Size, f: fn(F64) -> F64) -> F64? {
  samples = List.filled_by(count, index => {
    x = F64(index) / F64(count)
    Sample { index, point: Complex { re: x }, value: Complex { re: f(x) } }
  })

  Gauge(samples, 3).noise(i => samples[i].value)
}

test "noise is measured under a smooth miss that's far larger" {
  var rng = random.new(each(0..20))
  noise = noise_of(each(60, 5000), x => (3.0 * x).sin() + 1e-4 * rng.normal())
  expect noise is some(size) and 0.4e-4 < size < 2.5e-4
}

test "rounding is noise, even where dense samples show flat steps" {
  noise = noise_of(100_000, x => (3.0 * x).sin().round_to(3))
  expect noise is some(size) and 1e-4 < size < 1e-3
}

test "a smooth miss isn't noise, and nor is a kink" {
  expect noise_of(200, x => (30.0 * x).sin()) is none
  expect noise_of(200, x => (30.0 * x).sin() + (x - 0.3).abs()) is none
}
