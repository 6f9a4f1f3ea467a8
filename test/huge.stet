// Fits 100,000 samples of which ten land on poles, and then again with one in twenty an overload.

import aaa { Interval, Options }
import math { pi }

fn wave(x: F64) -> F64 { (5.0 * pi * x).tan() }

fn main() -> u8 {
  xs = List.filled_by(100_000, i => F64(i) / 50_000.0 - 1.0)
  options = Options { safe: Interval { low: -1.0, high: 1.0 }, best_effort: true }
  for has_overloads in [false, true] {
    ys = List.filled_by(xs.size, i => if has_overloads and i % 20 == 7 {
      9.9e37
    } else {
      wave(xs[i])
    })

    fit = aaa.fit_real(xs, ys, 1e-9, options)
    flags = fit.flagged_poles().size
    is_close = fit.at_real(0.05).is_near(1.0, 1e-5)
    if flags != 10 or not is_close or fit.meets_tolerance() == has_overloads {
      Log.line("got {flags} flags, {fit.at_real(0.05)} in place of 1, and an error of {fit.error}")
      return 1
    }
  }

  0
}
