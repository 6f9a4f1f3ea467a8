// The settings to draw and the rules to try for any fit, whether it's a system's or not.

import aaa { Complex, Fit, Interval, Options }

pub type Digits = Int where 0 <= it <= 16
pub type Limit<most> = Int where 1 <= it <= most

// A fit gets up to `most` support points.
pub data Settings<most> { digits: Digits, max_support: Limit<most>, cleanup: Bool }

pub fn Settings.tolerance(self) -> F64 {
  if @digits == 16 { 0.0 } else { F64(0.1).powi(@digits) }
}

// It asks for a best effort, so that there's a fit to check even if the tolerance is missed.
pub fn Settings.options(self, safe: Interval) -> Options {
  Options { safe, max_support: @max_support, cleanup: @cleanup, best_effort: true }
}

// The support points are distinct samples that the fit passes through, and its error is its worst
// miss.
pub fn expect_support_and_error(fit: Fit, points: [Complex], values: [Complex], options: Options) {
  support = fit.support()
  expect support.size <= options.max_support
  for sample in support {
    expect sample.point == points[sample.index] and sample.value == values[sample.index]
    expect support.count(other => other.point == sample.point) == 1
    expect fit.at(sample.point) == sample.value
  }

  expect worst_of(List.filled_by(points.size, i => (fit.at(points[i]) - values[i]).abs()))
    == fit.error
}

// A miss that isn't a number counts as infinite.
pub fn worst_of(misses: [F64]) -> F64? {
  misses.map(miss => if miss.is_nan() { F64.infinity() } else { miss }).max()
}
