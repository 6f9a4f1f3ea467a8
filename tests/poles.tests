import aaa { Complex, Fit, Pole }
import math { pi }
import random
import ./helpers { complex, grid, real, unit_circle }

fn has_pole(fit: Fit, location: Complex, residue: Complex, within: F64) -> Bool {
  fit.poles.any(pole => {
    pole.location.distance_to(location) <= within and pole.residue.distance_to(residue) <= within
  })
}

test "Runge's function has two poles and no zeros" {
  xs = grid(-1.0, 1.0, 101)
  fit = aaa.fit_real(xs, xs.map(x => 1.0 / (1.0 + 25.0 * x * x)), 1e-13)
  expect fit.poles.size == 2 and fit.zeros.is_empty()
  expect has_pole(fit, complex(0.0, 0.2), complex(0.0, -0.1), 1e-14)
  expect has_pole(fit, complex(0.0, -0.2), complex(0.0, 0.1), 1e-14)
  expect fit.poles[0].strength().is_near(0.1, 1e-14)
}

test "a parabola has two zeros and no poles" {
  xs = grid(-1.0, 1.0, 21)
  fit = aaa.fit_real(xs, xs.map(x => (x + 1.0) * (x - 0.25)), 1e-13)
  expect fit.poles.is_empty() and fit.zeros.size == 2
  expect fit.zeros[0] == real(-1.0) and fit.zeros[1].distance_to(real(0.25)) < 1e-14
}

test "a constant has no poles or zeros, even if it's zero" {
  value = each(0.0, 4.0)
  fit = aaa.fit_real([1.0, 2.0], [value, value], 0.0)
  expect fit.poles.is_empty() and fit.zeros.is_empty()
}

// This is the example from the AAA paper. At -n the residue is (-1)^n / n!.
test "the gamma function's poles are found, even outside the samples" {
  xs = grid(-1.5, 1.5, 100)
  fit = aaa.fit_real(xs, xs.map(x => x.gamma()), 1e-13)
  expect has_pole(fit, real(0.0), real(1.0), 1e-12)
  expect has_pole(fit, real(-1.0), real(-1.0), 1e-12)
  expect has_pole(fit, real(-2.0), real(0.5), 1e-5)
  expect has_pole(fit, real(-3.0), real(-1.0 / 6.0), 1e-2)
}

test "the tangent's poles and zeros alternate" {
  xs = grid(-5.0, 5.0, 400)
  fit = aaa.fit_real(xs, xs.map(x => x.tan()), 1e-13)
  for k in -2..2 {
    expect has_pole(fit, real((F64(k) + 0.5) * pi), real(-1.0), 1e-9)
  }

  for k in -1..=1 {
    expect fit.zeros.any(zero => zero.distance_to(real(F64(k) * pi)) < 1e-9)
  }
}

test "poles and residues scale with the units" {
  (across, up) = (each(1e-150, 1e150), each(1e-150, 1e150))
  xs = grid(-1.0, 1.0, 30)
  fit = aaa.fit_real(xs.map(x => x * across), xs.map(x => up * (x - 0.5) / (x - 2.0)), 1e-13)
  expect fit.poles.size == 1 and fit.zeros.size == 1
  expect (fit.poles[0].location / across).distance_to(real(2.0)) < 1e-13
  expect (fit.poles[0].residue / across / up).distance_to(real(1.5)) < 1e-13
  expect (fit.zeros[0] / across).distance_to(real(0.5)) < 1e-13
}

test "a pole or a zero that's too far away for a float isn't listed" {
  xs = grid(0.0, 1.0, 20)
  points = xs.map(x => x * 1e305)
  far_pole = aaa.fit_real(points, xs.map(x => (x - 2.0) / (x - 1e4)), 1e-13)
  expect far_pole.poles.is_empty() and far_pole.zeros.size == 1
  far_zero = aaa.fit_real(points, xs.map(x => (x - 1e4) / (x - 2.0)), 1e-13)
  expect far_zero.poles.size == 1 and far_zero.zeros.is_empty()
}

type Degree = Int where 1 <= it <= 6

test "a sum of complex poles is taken apart again" (seed: u16, degree: Degree) {
  var rng = random.new(seed)
  wanted = List.filled_by(degree, k => {
    radius = if rng.chance(0.5) { 0.8 } else { 1.25 }
    Pole {
      location: Complex.polar(radius, F64(k) + 0.5 * rng.float()),
      residue: Complex.polar(0.5 + rng.float(), 7.0 * rng.float()),
    }
  })

  zs = unit_circle(40)
  values = zs.map(z => {
    var sum = real(1.0)
    for pole in wanted { sum += pole.residue / (z - pole.location) }
    sum
  })

  fit = aaa.fit(zs, values, 1e-13)
  expect fit.poles.size == degree and fit.zeros.size == degree
  for pole in wanted { expect has_pole(fit, pole.location, pole.residue, 1e-10) }
  for zero in fit.zeros { expect fit.at(zero).abs() < 1e-10 }
}

// Generated inputs found these. A step toward a root divides by zero in the first, a root is below
// the normal range of floats in the second, and an estimate goes round in a cycle in the third.
test "points that are many orders of magnitude apart still get a fit" {
  cases: List<List<(F64, F64)>> = [
    [
      (1.0, 0.010000000000000002),
      (-0.99999999999999, 0.0),
      (-1.5557538194652855e79, -0.0),
      (-1.0, 1e-9),
    ],
    [(0.7546814213438656, 1.0), (-1.0, 1.0), (0.0, 0.0), (-3.4185513522654826e154, 0.0)],
    [(19.0, 5e-14), (3.388131789017201e29, 0.1), (0.0, 3.56056423229009e30)],
  ]
  samples = cases[each(0..3)]
  options = aaa.Options { max_support: 3, cleanup: false, best_effort: true }
  fit = aaa.fit_real(samples.map(sample => sample.0), samples.map(sample => sample.1), 0.1, options)
  expect fit.poles.all(pole => pole.location.is_finite()) and fit.zeros.all(z => z.is_finite())
}
