// Times fits of growing size, both where a few poles are enough and in the worst case, where noise
// keeps the search going to its last support point.

import aaa { Options }
import random

fn time(name: Str, count: Size, f: fn(F64) -> F64) {
  xs = List.filled_by(count, i => 2.0 * F64(i) / F64(count - 1) - 1.0)
  ys = xs.map(f)
  start = Clock.monotonic()
  fit = aaa.fit_real(xs, ys, 1e-10, Options { best_effort: true })
  took = Clock.monotonic() - start
  Console.print("{name}, {count} samples: {fit.poles.size} poles, error {fit.error}, in {took}")
}

fn main() {
  var rng = random.new(1)
  for count in [1_000, 10_000, 100_000] {
    time("tan(10x)", count, x => (10.0 * x).tan())
    time("noisy", count, x => 1.0 / (1.0 + 25.0 * x * x) + 1e-6 * rng.normal())
  }
}
