// Samples that dwarf the rest, because they land on a pole or are overload readings.

import aaa { Fit, Interval, Options, ToleranceMissed }
import math { pi }
import ./helpers { plain_grid, real }

const overload = 9.9e37

fn safe_across(xs: [F64]) -> Options {
  Options { safe: Interval { low: xs[0], high: xs[xs.size - 1] } }
}

fn tan_grid(last: Size) -> List<F64> { List.filled_by(last + 1, k => F64(k) * pi / 100.0) }

// Each is a location and its residue.
fn expect_flagged(fit: Fit, wanted: [(F64, F64)]) {
  flagged = fit.flagged_poles()
  expect flagged.size == wanted.size
  for k, (location, residue) in wanted {
    expect flagged[k].location.distance_to(real(location)) <= 1e-9
    expect flagged[k].residue.distance_to(real(residue)) <= 1e-8
  }
}

test "a sample on one pole doesn't hide another" {
  xs = plain_grid()
  fit = aaa.fit_real(xs, xs.map(x => 1.0 / (x - 0.3) + 0.01 / (x + 0.505)), 1e-12, safe_across(xs))
  expect fit.poles.size == 2
  expect_flagged(fit, [(-0.505, 0.01), (0.3, 1.0)])
}

test "a sample on the tangent's pole sets the allowed error, and doesn't spoil the fit" {
  xs = tan_grid(100)
  fit = aaa.fit_real(xs, xs.map(x => x.tan()), 1e-13, safe_across(xs))
  expect fit.allowed_error.is_near(1633.0, 1.0)
  expect fit.at_real(0.5).is_near(0.5463024898437905, 1e-10)
  for k, x in xs { expect k == 50 or fit.at_real(x).is_near(x.tan(), 1e-10) }
  expect_flagged(fit, [(0.5 * pi, -1.0)])
}

test "samples on three of the tangent's poles are all fitted" {
  xs = tan_grid(300)
  fit = aaa.fit_real(xs, xs.map(x => x.tan()), 1e-12, safe_across(xs))
  for k, x in xs {
    expect k % 100 == 50 or fit.at_real(x).is_near(x.tan(), 1e-9)
  }

  expect_flagged(fit, [(0.5 * pi, -1.0), (1.5 * pi, -1.0), (2.5 * pi, -1.0)])
}

test "an overload reading is left out, and counts in the error" {
  xs = plain_grid()
  var ys = xs.map(x => x.exp())
  ys[130] = overload
  expect aaa.fit_real(xs, ys, 1e-12, safe_across(xs)) fails ToleranceMissed { .. }

  fit = aaa.fit_real(xs, ys, 1e-12, Options { ..safe_across(xs), best_effort: true })
  expect fit.error == overload and fit.at_real(0.5).is_near(1.6487212707001282, 1e-10)
  expect_flagged(fit, [])
}
