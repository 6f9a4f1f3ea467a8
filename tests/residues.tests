// The poles' terms have to add up to the function that `at` evaluates.

import aaa { Complex, Fit, Interval, Options }
import math
import ./helpers { real, unit_grid }

fn terms_at(fit: Fit, z: Complex) -> Complex {
  math.sum_of(fit.poles, pole => pole.residue / (z - pole.location))
}

test "a double pole's terms add up, and so do those of close poles" {
  (first, second, value, within, flags) = each(
    (1.5, 1.5, 0.64, 1e-6, 0),
    (1.5, 1.50001, 0.63999488, 1e-6, 0),
    (0.505, 0.505, 15.3787, 0.01, 2),
  )

  xs = unit_grid()
  ys = xs.map(x => 1.0 / ((x - first) * (x - second)))
  fit = aaa.fit_real(xs, ys, 1e-12, Options { safe: Interval { low: 0.0, high: 1.0 } })
  expect fit.poles.size == 2 and fit.flagged_poles().size == flags
  expect terms_at(fit, real(0.25)).distance_to(real(value)) <= within
}

test "a double pole with a sample on it has finite, opposite residues" {
  xs = List.filled_by(20, k => F64(k))
  fit = aaa.fit_real(xs, xs.map(x => if x == 0.0 { 1e30 } else { 1.0 / (x * x) }), 1e-10)
  expect fit.poles is [a, b]
    and a.residue.is_finite()
    and (a.residue + b.residue).abs() <= 1e-6 * a.strength()
}

test "a residue keeps its digits at points far from 0" {
  xs = List.filled_by(51, k => 1e9 + F64(k - 25) / 25.0)
  fit = aaa.fit_real(xs, xs.map(x => 1.0 / ((x - 1e9) - 0.3)), 1e-12)
  expect fit.poles is [pole] and pole.residue.distance_to(real(1.0)) <= 1e-9
}
