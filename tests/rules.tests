// Tries the rules in NOTES.md on generated samples, against plain versions written from the spec.

import aaa { BadSamples, Complex, Fit, Interval, Options, OutOfRange, ToleranceMissed }
import ./any_fit { Digits, Settings, expect_support_and_error, worst_of }
import ./helpers { complex, grid, noisy, real }

data Trial { settings: Settings<30>, low: i8, width: u8 }

fn Trial.safe(self) -> Interval { Interval { low: F64(@low), high: F64(@low) + F64(@width) } }

fn Trial.options(self) -> Options { @settings.options(@safe()) }

fn checked_fit(points: [Complex], values: [Complex], trial: Trial) -> Fit {
  tolerance = trial.settings.tolerance()
  fit = aaa.fit(points, values, tolerance, trial.options())
  expect_support_and_error(fit, points, values, trial.options())

  count = fit.support().size
  expect count >= 1 and fit.poles.size < count and fit.zeros.size < count

  allowed = tolerance * (values.map(value => value.abs()).max() else panic("no values"))
  expect fit.allowed_error == allowed and fit.meets_tolerance() == (fit.error <= allowed)
  strict = Options { ..trial.options(), best_effort: false }
  if fit.error <= allowed {
    expect aaa.fit(points, values, tolerance, strict).error == fit.error
  } else {
    expect aaa.fit(points, values, tolerance, strict) fails ToleranceMissed { .. }
  }

  expect_in_order(fit.poles.map(pole => pole.location), fit.is_real)
  expect_in_order(fit.zeros, fit.is_real)

  safe = trial.safe()
  for pole in fit.poles {
    if pole.location.im == 0.0 and safe.low <= pole.location.re <= safe.high {
      expect pole.is_flagged
    }
  }

  fit
}

// Roots are sorted, and those of a real fit are real or come in exact conjugate pairs.
fn expect_in_order(roots: [Complex], is_real: Bool) {
  for k in 1..roots.size {
    expect (roots[k - 1].re, roots[k - 1].im) <= (roots[k].re, roots[k].im)
  }

  if not is_real { return }
  for root in roots {
    expect roots.count(z => z == root) == roots.count(z => z == root.conj())
  }
}

// Between neighbouring support points, a real denominator has an odd number of roots exactly when
// their weights have the same sign. So this notices a lost real pole without searching for any.
fn expect_no_lost_real_pole(fit: Fit) {
  order = List.filled_by(fit.support().size, j => j).sorted_by(j => fit.support()[j].point.re)
  for k in 1..order.size {
    (left, right) = (fit.support()[order[k - 1]].point.re, fit.support()[order[k]].point.re)
    (left_weight, right_weight) = (fit.weights()[order[k - 1]].re, fit.weights()[order[k]].re)
    if left_weight.sign() * right_weight.sign() > 0.0 {
      rounding = 1e-14 * max(left.abs(), right.abs())
      expect fit.poles.any(pole => {
        pole.location.im == 0.0 and left - rounding <= pole.location.re <= right + rounding
      })
    }
  }
}

// `at_real` drops no imaginary part, so the error is its worst miss too.
fn expect_same_as_real_fit(fit: Fit, xs: [F64], ys: [F64], trial: Trial) {
  real_fit = aaa.fit_real(xs, ys, trial.settings.tolerance(), trial.options())
  expect real_fit.weights() == fit.weights() and real_fit.support() == fit.support()
  expect fit.weights().all(weight => weight.im == 0.0)
  misses = List.filled_by(xs.size, i => (real_fit.at_real(xs[i]) - ys[i]).abs())
  expect worst_of(misses) == real_fit.error
}

// Small whole numbers make ties, zeros and flat stretches common.
test "a fit's rules hold for real samples" (first: i8, rest: Map<u8, i8>, trial: Trial) {
  points = [real(-1.0)].list() + rest.map((x, _) => real(F64(x)))
  values = [real(F64(first))].list() + rest.map((_, y) => real(F64(y)))
  fit = checked_fit(points, values, trial)
  expect fit.is_real and fit.weights().all(weight => weight.im == 0.0)
  expect_no_lost_real_pole(fit)
  expect_same_as_real_fit(fit, points.map(z => z.re), values.map(z => z.re), trial)
}

test "a fit's rules hold for complex samples" (samples: Map<(i8, i8), (i8, i8)>, trial: Trial) {
  if samples.size == 0 { return }
  points = samples.map(((re, im), _) => complex(F64(re), F64(im)))
  values = samples.map((_, (re, im)) => complex(F64(re), F64(im)))

  // The second copy of each sample mustn't become a support point too.
  _ = checked_fit(points + points, values + values, trial)
}

test "a fit's rules hold for noisy samples" (seed: u16, noise: Digits, trial: Trial) {
  xs = grid(-2.0, 2.0, 50)
  ys = noisy(xs.map(x => x.tan()), F64(0.1).powi(noise), seed)
  fit = checked_fit(xs.map(real), ys.map(real), trial)
  expect_no_lost_real_pole(fit)
  expect_same_as_real_fit(fit, xs, ys, trial)
}

// The first sample is on a pole, and the last all but repeats it.
test "a fit's rules hold for huge samples" (
  seed: u16,
  noise: Digits,
  overloads: [(u8, u8); 3],
  trial: Trial,
) {
  xs = grid(0.0, 2.0, 49) + [1e-16]
  var ys = noisy(xs.map(x => 1.0 / (x + 1e-17).tan()), F64(0.1).powi(noise), seed)
  for (place, power) in overloads {
    if place < xs.size { ys[place] = F64(10.0).powi(Int(power) + 9) }
  }

  fit = checked_fit(xs.map(real), ys.map(real), trial)
  expect_no_lost_real_pole(fit)
  expect_same_as_real_fit(fit, xs, ys, trial)
}

test "real samples of any floats are fitted or refused" (samples: List<(F64, F64)>, trial: Trial) {
  points = samples.map(((x, _)) => real(x))
  values = samples.map(((_, y)) => real(y))
  _ = checked_fit(points, values, trial) catch e { expect e is BadSamples(_) | OutOfRange(_) }
}

type Orders = Int where 0 <= it <= 330

// Noisy samples are fitted again, by arithmetic that points this far apart can overflow.
test "a fit's rules hold for noisy samples at any spread" (
  seed: u16,
  orders: Orders,
  trial: Trial,
) {
  xs = grid(-0.9 * F64(orders) - 1.0, 0.1 * F64(orders), 40).map(power => F64(10.0).pow(power))
  ys = noisy(xs.map(x => 1.0 / (1.0 + x)), 1e-3, seed)
  _ = checked_fit(xs.map(real), ys.map(real), trial) catch e { expect e is OutOfRange(_) }
}
