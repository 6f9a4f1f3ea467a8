// Times fits of growing size, both where a few poles are enough and in the worst case, where noise
// keeps the search going to its last support point. It also times a sweep with both of its calls.

import aaa { Complex, Options }
import random

fn time(name: Str, count: Size, f: fn(F64) -> F64) {
  xs = List.filled_by(count, i => 2.0 * F64(i) / F64(count - 1) - 1.0)
  ys = xs.map(f)
  start = Clock.monotonic()
  fit = aaa.fit_real(xs, ys, 1e-10, Options { best_effort: true })
  took = Clock.monotonic() - start
  Console.print("{name}, {count} samples: {fit.poles.size} poles, error {fit.error}, in {took}")
}

// The sweep has a resonance and a lag, with noise of 0.1% of the peak.
fn time_sweep(count: Size, tolerance: F64) {
  var rng = random.new(1)
  frequencies = List.filled_by(count, i => 50.0 * F64(i) / F64(count))
  points = frequencies.map(im => Complex { re: 0.0, im })
  values = points.map(s => {
    noise = Complex { re: rng.normal(), im: rng.normal() } * 1e-3
    4.0 / (s * s + s * 0.4 + 100.0) + 1.0 / (s + 3.0) + noise
  })

  options = Options { best_effort: true }
  start = Clock.monotonic()
  _ = aaa.fit(points, values, tolerance, options)
  middle = Clock.monotonic()
  _ = aaa.fit_system(frequencies, values, tolerance, options)
  took = "fit in {middle - start}, fit_system in {Clock.monotonic() - middle}"
  Console.print("sweep, {count} samples at {tolerance}: {took}")
}

fn main() {
  var rng = random.new(1)
  for count in [1_000, 10_000, 100_000] {
    time("tan(10x)", count, x => (10.0 * x).tan())
    time("noisy", count, x => 1.0 / (1.0 + 25.0 * x * x) + 1e-6 * rng.normal())
    for tolerance in [1e-2, 1e-10] { time_sweep(count, tolerance) }
  }
}
