// Fits 10,000 noisy samples of which one in a hundred is a glitch. A pole for each would take
// minutes to find.

import aaa { Options }
import random

fn runge(x: F64) -> F64 { 1.0 / (1.0 + 25.0 * x * x) }

fn main() -> u8 {
  var rng = random.new(1)
  xs = List.filled_by(10_000, i => F64(i) / 5000.0 - 1.0)
  ys = List.filled_by(xs.size, i => {
    glitch = if i % 100 == 37 { (0.2 + 0.8 * rng.float()).copysign(rng.normal()) } else { 0.0 }
    runge(xs[i]) + 1e-3 * rng.normal() + glitch
  })

  fit = aaa.fit_real(xs, ys, 0.01, Options { best_effort: true })
  if fit.poles.size == 2 and xs.all(x => fit.at_real(x).is_near(runge(x), 1e-3)) { return 0 }
  Log.line("expected just the two true poles, and got {fit.poles.size}")
  1
}
