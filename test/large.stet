// Fits 100,000 noisy samples, which is enough for the matrix to be factored in many blocks.

import aaa { Interval, Options }
import math { pi }
import random

fn main() -> u8 {
  var rng = random.new(1)
  xs = List.filled_by(100_000, i => F64(i) / 50_000.0 - 1.0)
  ys = xs.map(x => 1.0 / (x - pi / 4.0) + 1.0 / (1.0 + 25.0 * x * x) + 1e-9 * rng.normal())
  options = Options { safe: Interval { low: -1.0, high: 1.0 }, max_support: 12, best_effort: true }
  fit = aaa.fit_real(xs, ys, 0.0, options)

  flagged = fit.flagged_poles()
  if fit.poles.size == 3 and flagged.size == 1 and flagged[0].location.re.is_near(pi / 4.0, 1e-9) {
    return 0
  }

  Log.line("expected three poles with one flagged at pi / 4, and got {fit.poles.size}")
  1
}
