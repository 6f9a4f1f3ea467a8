// Tries the rules in NOTES.md on generated samples, against plain versions written from the spec.

import aaa { BadSamples, Complex, Fit, Interval, Options, OutOfRange, ToleranceMissed }
import ./helpers { complex, grid, noisy, real }

type Digits = Int where 0 <= it <= 16
type Limit = Int where 1 <= it <= 30
data Settings { digits: Digits, max_support: Limit, cleanup: Bool, low: i8, width: u8 }

fn Settings.tolerance(self) -> F64 {
  if @digits == 16 { 0.0 } else { F64(0.1).powi(@digits) }
}

fn Settings.safe(self) -> Interval { Interval { low: F64(@low), high: F64(@low) + F64(@width) } }

fn Settings.options(self) -> Options {
  Options { safe: @safe(), max_support: @max_support, cleanup: @cleanup, best_effort: true }
}

fn checked_fit(points: [Complex], values: [Complex], settings: Settings) -> Fit {
  fit = aaa.fit(points, values, settings.tolerance(), settings.options())

  support = fit.support()
  expect 1 <= support.size <= settings.max_support
  expect fit.poles.size < support.size and fit.zeros.size < support.size
  for sample in support {
    expect sample.point == points[sample.index] and sample.value == values[sample.index]
    expect support.count(other => other.point == sample.point) == 1
    expect fit.at(sample.point) == sample.value
  }

  misses = List.filled_by(points.size, i => {
    miss = (fit.at(points[i]) - values[i]).abs()
    if miss.is_nan() { F64.infinity() } else { miss }
  })

  expect misses.max() == fit.error
  allowed = settings.tolerance() * (values.map(value => value.abs()).max() else panic("no values"))
  expect fit.allowed_error == allowed and fit.meets_tolerance() == (fit.error <= allowed)
  strict = Options { ..settings.options(), best_effort: false }
  if fit.error <= allowed {
    expect aaa.fit(points, values, settings.tolerance(), strict).error == fit.error
  } else {
    expect aaa.fit(points, values, settings.tolerance(), strict) fails ToleranceMissed { .. }
  }

  expect_in_order(fit.poles.map(pole => pole.location), fit.is_real)
  expect_in_order(fit.zeros, fit.is_real)

  safe = settings.safe()
  for pole in fit.poles {
    if pole.location.im == 0.0 and safe.low <= pole.location.re <= safe.high {
      expect pole.is_flagged
    }
  }

  fit
}

// Roots are sorted, and those of a real fit are real or come in exact conjugate pairs.
fn expect_in_order(roots: [Complex], is_real: Bool) {
  for k in 1..roots.size {
    expect (roots[k - 1].re, roots[k - 1].im) <= (roots[k].re, roots[k].im)
  }

  if not is_real { return }
  for root in roots {
    expect roots.count(z => z == root) == roots.count(z => z == root.conj())
  }
}

// Between neighbouring support points, a real denominator has an odd number of roots exactly when
// their weights have the same sign. So this notices a lost real pole without searching for any.
fn expect_no_lost_real_pole(fit: Fit) {
  order = List.filled_by(fit.support().size, j => j).sorted_by(j => fit.support()[j].point.re)
  for k in 1..order.size {
    (left, right) = (fit.support()[order[k - 1]].point.re, fit.support()[order[k]].point.re)
    (left_weight, right_weight) = (fit.weights()[order[k - 1]].re, fit.weights()[order[k]].re)
    if left_weight.sign() * right_weight.sign() > 0.0 {
      rounding = 1e-14 * max(left.abs(), right.abs())
      expect fit.poles.any(pole => {
        pole.location.im == 0.0 and left - rounding <= pole.location.re <= right + rounding
      })
    }
  }
}

// `at_real` drops no imaginary part, so the error is its worst miss too.
fn expect_same_as_real_fit(fit: Fit, xs: [F64], ys: [F64], settings: Settings) {
  real_fit = aaa.fit_real(xs, ys, settings.tolerance(), settings.options())
  expect real_fit.weights() == fit.weights() and real_fit.support() == fit.support()
  expect fit.weights().all(weight => weight.im == 0.0)
  misses = List.filled_by(xs.size, i => {
    miss = (real_fit.at_real(xs[i]) - ys[i]).abs()
    if miss.is_nan() { F64.infinity() } else { miss }
  })

  expect misses.max() == real_fit.error
}

// Small whole numbers make ties, zeros and flat stretches common.
test "the rules hold for real samples" (first: i8, rest: Map<u8, i8>, settings: Settings) {
  points = [real(-1.0)].list() + rest.map((x, _) => real(F64(x)))
  values = [real(F64(first))].list() + rest.map((_, y) => real(F64(y)))
  fit = checked_fit(points, values, settings)
  expect fit.is_real and fit.weights().all(weight => weight.im == 0.0)
  expect_no_lost_real_pole(fit)
  expect_same_as_real_fit(fit, points.map(z => z.re), values.map(z => z.re), settings)
}

test "the rules hold for complex samples" (samples: Map<(i8, i8), (i8, i8)>, settings: Settings) {
  if samples.size == 0 { return }
  points = samples.map(((re, im), _) => complex(F64(re), F64(im)))
  values = samples.map((_, (re, im)) => complex(F64(re), F64(im)))

  // The second copy of each sample mustn't become a support point too.
  _ = checked_fit(points + points, values + values, settings)
}

test "the rules hold for noisy samples" (seed: u16, noise: Digits, settings: Settings) {
  xs = grid(-2.0, 2.0, 50)
  ys = noisy(xs.map(x => x.tan()), F64(0.1).powi(noise), seed)
  fit = checked_fit(xs.map(real), ys.map(real), settings)
  expect_no_lost_real_pole(fit)
  expect_same_as_real_fit(fit, xs, ys, settings)
}

// The first sample is on a pole, and the last all but repeats it.
test "the rules hold for huge samples" (
  seed: u16,
  noise: Digits,
  overloads: [(u8, u8); 3],
  settings: Settings,
) {
  xs = grid(0.0, 2.0, 49) + [1e-16]
  var ys = noisy(xs.map(x => 1.0 / (x + 1e-17).tan()), F64(0.1).powi(noise), seed)
  for (place, power) in overloads {
    if place < xs.size { ys[place] = F64(10.0).powi(Int(power) + 9) }
  }

  fit = checked_fit(xs.map(real), ys.map(real), settings)
  expect_no_lost_real_pole(fit)
  expect_same_as_real_fit(fit, xs, ys, settings)
}

test "any floats are fitted or refused" (samples: List<(F64, F64)>, settings: Settings) {
  points = samples.map(((x, _)) => real(x))
  values = samples.map(((_, y)) => real(y))
  _ = checked_fit(points, values, settings) catch e { expect e is BadSamples(_) | OutOfRange(_) }
}

type Orders = Int where 0 <= it <= 330

// Noisy samples are fitted again, by arithmetic that points this far apart can overflow.
test "the rules hold for noisy samples at any spread" (
  seed: u16,
  orders: Orders,
  settings: Settings,
) {
  xs = grid(-0.9 * F64(orders) - 1.0, 0.1 * F64(orders), 40).map(power => F64(10.0).pow(power))
  ys = noisy(xs.map(x => 1.0 / (1.0 + x)), 1e-3, seed)
  _ = checked_fit(xs.map(real), ys.map(real), settings) catch e { expect e is OutOfRange(_) }
}
