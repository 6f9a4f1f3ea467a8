// Samples that a fit can reach only by a pole that sits right on them.

import aaa { Fit, Options, ToleranceMissed }
import math
import random
import ./helpers { best_effort, best_effort_up_to, complex, grid, noisy, real }

test "a spike beside a pulse is an outlier, though most of the values are tiny" {
  xs = grid(-1.0, 1.0, 200)
  var ys = xs.map(x => (-30.0 * x * x).exp())
  ys[120] += 0.3
  expect aaa.fit_real(xs, ys, 1e-8) fails ToleranceMissed { .. }
  expect aaa.fit_real(xs, ys, 1e-8, best_effort).error.is_near(0.3, 1e-7)
}

test "five samples aren't met by a flat line with poles of no strength" {
  ys = each([0.0, 1.0, 0.0, 0.0, 1.0], [1.0, 0.0, 0.0, 0.0, 1.0])
  fit = aaa.fit_real(grid(0.0, 4.0, 5), ys, 1e-12)
  expect fit.poles.all(pole => pole.strength() > 1e-3)
}

// Whether it meets the tolerance or not, a fit is the same right next to a sample as on it.
fn expect_no_jump(fit: Fit, xs: [F64]) {
  step = 1e-5 * (xs[1] - xs[0])
  for x in xs {
    for beside in [x - step, x + step] { expect fit.at_real(beside).is_near(fit.at_real(x), 0.05) }
  }
}

type Length = Int where 2 <= it <= 8

test "no fit of a few small whole numbers jumps at a sample" (digits: [u8; 8], length: Length) {
  set_time_limit(120s)
  xs = List.filled_by(length, i => F64(i))
  ys = digits[..length].map(digit => F64(digit % 3))
  expect_no_jump(aaa.fit_real(xs, ys, 1e-10, best_effort), xs)
}

// Generated inputs found this. The usual interpolant has a strong pole exactly on the fourth
// sample.
test "a sample of ordinary size has no pole on it" {
  xs = grid(0.0, 7.0, 8)
  expect_no_jump(aaa.fit_real(xs, [2.0, 2.0, 0.0, 1.0, 2.0, 0.0, 0.0, 2.0], 1e-10), xs)
}

type Shape = pulse | growth | ripple
type Count = Int where 100 <= it <= 250
type Digits = Int where 8 <= it <= 12

fn Shape.at(self, x: F64) -> F64 {
  match self {
    :pulse => (-30.0 * x * x).exp()
    :growth => (20.0 * (x - 1.0)).exp()
    :ripple => (8.0 * x).sin()
  }
}

test "a spike in exact samples of any shape is left out, unless its pole is felt" (
  shape: Shape,
  count: Count,
  place: u8,
  digits: Digits,
) {
  set_time_limit(120s)
  xs = grid(-1.0, 1.0, count)
  var ys = xs.map(x => shape.at(x))
  (spike, spacing, tolerance) = (Int(place) % count, xs[1] - xs[0], F64(0.1).powi(digits))
  ys[spike] += 0.3
  fit = aaa.fit_real(xs, ys, tolerance, best_effort)

  // A pole that the next sample feels can't be told from a narrow resonance, so it may stay.
  is_felt = fit.poles.any(pole => {
    (pole.location - xs[spike]).abs() < 1e-3 * spacing
      and pole.strength() / spacing > 0.1 * tolerance
  })

  if not is_felt {
    expect fit.error.is_near(0.3, 1e-3)
    expect_no_jump(fit, xs)
  }
}

test "a narrow resonance that one sample lands on is kept, if the others feel it" {
  xs = grid(-1.0, 1.0, 101)
  height = each(1.0, 1e6)
  ys = xs.map(x => Shape.pulse.at(x) + height * 1e-9 / (x - 1e-9))
  fit = aaa.fit_real(xs, ys, 1e-11)
  expect fit.poles.any(pole => pole.location.abs() < 1e-8)
}

test "a crowd of glitches is left out, and not given a pole each" {
  set_time_limit(120s)
  (shape, deviation, count) = (each(Shape.pulse, Shape.ripple), each(1e-2, 1e-5), each(25, 70))
  var rng = random.new(count)
  xs = grid(-1.0, 1.0, 1000)
  var ys = noisy(xs.map(x => shape.at(x)), deviation, count)
  for i in rng.sample(List.filled_by(xs.size, i => i), count) {
    ys[i] += (0.5 + 0.5 * rng.float()).copysign(rng.normal())
  }

  fit = aaa.fit_real(xs, ys, 10.0 * deviation, best_effort_up_to(60))
  expect not fit.meets_tolerance()
  expect xs.count(x => not fit.at_real(x).is_near(shape.at(x), fit.allowed_error)) < count / 2
}

test "a dozen narrow lines in noisy samples are all kept" {
  set_time_limit(120s)
  var rng = random.new(each(0..4))
  centers = List.filled_by(12, k => 0.15 * (F64(k) + 0.5 * rng.float()) - 0.9)
  xs = grid(-1.0, 1.0, 400)
  exact = xs.map(x => math.sum_of(centers, center => 2e-7 / ((x - center).powi(2) + 1e-6)))
  fit = aaa.fit_real(xs, noisy(exact, 1e-3, 1), 0.05, Options { max_support: 40 })
  expect fit.meets_tolerance()
}

test "samples that all differ from their neighbors aren't all left out" {
  points = List.filled_by(80, i => complex(F64(i / 2), 0.9 * F64(i % 2)))
  values = List.filled_by(80, i => real(F64((i / 2 + i) % 2)))
  fit = aaa.fit(points, values, 1e-6, best_effort_up_to(1))
  expect fit.error.is_near(1.0, 1e-14)
}
