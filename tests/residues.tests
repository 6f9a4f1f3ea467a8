// The poles' terms have to add up to the function that `at` evaluates.

import aaa { Complex, Fit, Interval, Options }
import math
import random
import ./helpers { complex, grid, real, unit_grid }

fn terms_at(fit: Fit, z: Complex) -> Complex {
  math.sum_of(fit.poles, pole => pole.residue / (z - pole.location))
}

test "a double pole's terms add up, and so do those of close poles" {
  (first, second, value, within, flags) = each(
    (1.5, 1.5, 0.64, 1e-6, 0),
    (1.5, 1.50001, 0.63999488, 1e-6, 0),
    (0.505, 0.505, 15.3787, 0.01, 2),
  )

  xs = unit_grid()
  ys = xs.map(x => 1.0 / ((x - first) * (x - second)))
  fit = aaa.fit_real(xs, ys, 1e-12, Options { safe: Interval { low: 0.0, high: 1.0 } })
  expect fit.poles.size == 2 and fit.flagged_poles().size == flags
  expect terms_at(fit, real(0.25)).distance_to(real(value)) <= within
}

test "a double pole with a sample on it has finite, opposite residues" {
  xs = List.filled_by(20, k => F64(k))
  fit = aaa.fit_real(xs, xs.map(x => if x == 0.0 { 1e30 } else { 1.0 / (x * x) }), 1e-10)
  expect fit.poles is [a, b]
    and a.residue.is_finite()
    and (a.residue + b.residue).abs() <= 1e-6 * a.strength()
}

test "a residue keeps its digits at points far from 0" {
  xs = List.filled_by(51, k => 1e9 + F64(k - 25) / 25.0)
  fit = aaa.fit_real(xs, xs.map(x => 1.0 / ((x - 1e9) - 0.3)), 1e-12)
  expect fit.poles is [pole] and pole.residue.distance_to(real(1.0)) <= 1e-9
}

// Returns what rounding each pole and residue to a float could change the terms by.
fn rounding_at(fit: Fit, z: Complex) -> F64 {
  F64.epsilon() * math.sum_of(fit.poles, pole => {
    distance = z.distance_to(pole.location)
    pole.strength() / distance * (1.0 + pole.location.abs() / distance)
  })
}

// What the terms leave of the fit is a constant, so it's the same at any two points.
fn expect_terms_add_up(fit: Fit, a: Complex, b: Complex) {
  allowed =
    10.0 * (rounding_at(fit, a) + rounding_at(fit, b)) + 1e-11 * (fit.at(a).abs() + fit.at(b).abs())
  expect (fit.at(a) - terms_at(fit, a)).distance_to(fit.at(b) - terms_at(fit, b)) <= allowed

  if not fit.is_real { return }
  for pole in fit.poles {
    expect fit.poles.any(other => {
      other.location == pole.location.conj() and other.residue == pole.residue.conj()
    })
  }
}

type Order = Int where 1 <= it <= 3
type Digits = Int where 0 <= it <= 17
type Decades = Int where 0 <= it <= 9

// The points are round numbers, which can make a multiple pole exact.
test "terms lose only what rounding them costs" (
  seed: u16,
  order: Order,
  closeness: Digits,
  decades: Decades,
) {
  var rng = random.new(seed)
  shift = F64(10.0).powi(decades) - 1.0
  center = complex([-1.0, 0.505, 1.5, 2.0][rng.below(4)], [0.0, 0.25][rng.below(2)])
  baseline = [0.0, 5.0][rng.below(2)]
  points = grid(0.0, 1.0, 33).map(x => real(shift + x))
  values = points.map(z => {
    var value = real(1.0)
    for k in 0..order {
      value = value / (z - shift - center - F64(k) * F64(0.1).powi(closeness) / 7.0)
    }

    value + baseline
  })

  fit = aaa.fit(points, values, 1e-12)
  expect fit.poles.size == order
  expect_terms_add_up(fit, real(shift + 0.11), real(shift + 0.83))
}

test "a baseline doesn't leak into the residue of a pole that's rounded" {
  xs = List.filled_by(51, k => 1e9 + F64(k - 25) / 25.0)
  fit = aaa.fit_real(xs, xs.map(x => 1000.0 + 1.0 / ((x - 1e9) - 0.3)), 1e-12)
  expect fit.poles is [pole] and pole.residue.distance_to(real(1.0)) <= 1e-9
}

test "a double pole's terms add up even where floats are too coarse to show its split" {
  xs = unit_grid().map(x => 1e9 + x)
  center = each(1.5, 1.3, -0.7)
  fit = aaa.fit_real(xs, xs.map(x => 1.0 / (x - 1e9 - center).powi(2)), 1e-12)
  expect terms_at(fit, real(1e9 + 0.25)).distance_to(fit.at(real(1e9 + 0.25))) <= 1e-5
}

test "a system's constant doesn't leak into the residue of a pole that's rounded" {
  frequencies = List.filled_by(51, k => 1e9 + F64(k - 25) / 25.0)
  values = frequencies.map(frequency => {
    1000.0 + 1.0 / complex(0.1, (frequency - 1e9) - 0.3) + 1.0 / complex(0.1, frequency + 1e9)
  })

  expect aaa.fit_system(frequencies, values, 1e-12).modes() is [mode]
    and mode.residue.distance_to(real(1.0)) <= 1e-9
}
