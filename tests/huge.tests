// Samples that dwarf the rest, because they land on a pole or are overload readings.

import aaa { Complex, Fit, Interval, Options, ToleranceMissed }
import math { pi }
import random
import ./helpers { complex, grid, plain_grid, real }

const overload = 9.9e37

fn safe_across(xs: [F64]) -> Options {
  Options { safe: Interval { low: xs[0], high: xs[xs.size - 1] } }
}

fn tan_grid(last: Size) -> List<F64> { List.filled_by(last + 1, k => F64(k) * pi / 100.0) }

// Each is a location and its residue.
fn expect_flagged(fit: Fit, wanted: [(F64, F64)]) {
  flagged = fit.flagged_poles()
  expect flagged.size == wanted.size
  for k, (location, residue) in wanted {
    expect flagged[k].location.distance_to(real(location)) <= 1e-9
    expect flagged[k].residue.distance_to(real(residue)) <= 1e-8
  }
}

test "a sample on one pole doesn't hide another" {
  xs = plain_grid()
  fit = aaa.fit_real(xs, xs.map(x => 1.0 / (x - 0.3) + 0.01 / (x + 0.505)), 1e-12, safe_across(xs))
  expect fit.poles.size == 2
  expect_flagged(fit, [(-0.505, 0.01), (0.3, 1.0)])
}

test "a sample on the tangent's pole sets the allowed error, and doesn't spoil the fit" {
  xs = tan_grid(100)
  fit = aaa.fit_real(xs, xs.map(x => x.tan()), 1e-13, safe_across(xs))
  expect fit.allowed_error.is_near(1633.0, 1.0)
  expect fit.at_real(0.5).is_near(0.5463024898437905, 1e-10)
  for k, x in xs { expect k == 50 or fit.at_real(x).is_near(x.tan(), 1e-10) }
  expect_flagged(fit, [(0.5 * pi, -1.0)])
}

test "samples on three of the tangent's poles are all fitted" {
  xs = tan_grid(300)
  fit = aaa.fit_real(xs, xs.map(x => x.tan()), 1e-12, safe_across(xs))
  for k, x in xs {
    expect k % 100 == 50 or fit.at_real(x).is_near(x.tan(), 1e-9)
  }

  expect_flagged(fit, [(0.5 * pi, -1.0), (1.5 * pi, -1.0), (2.5 * pi, -1.0)])
}

test "an overload reading is left out, and counts in the error" {
  xs = plain_grid()
  var ys = xs.map(x => x.exp())
  ys[130] = overload
  expect aaa.fit_real(xs, ys, 1e-12, safe_across(xs)) fails ToleranceMissed { .. }

  fit = aaa.fit_real(xs, ys, 1e-12, Options { ..safe_across(xs), best_effort: true })
  expect fit.error == overload and fit.at_real(0.5).is_near(1.6487212707001282, 1e-10)
  expect_flagged(fit, [])
}

// The fit follows the samples up to this magnitude about as closely as a fit of those alone does.
fn expect_unspoiled(fit: Fit, points: [Complex], values: [Complex], limit: F64, tolerance: F64) {
  others = List.filled_by(points.size, i => i).filter(i => values[i].abs() <= limit)
  expect 0 < points.size - others.size <= points.size / 10
  options = Options { best_effort: true }
  alone = aaa.fit(others.map(i => points[i]), others.map(i => values[i]), tolerance, options)
  within = max(alone.allowed_error, 10.0 * alone.error)
  for i in others { expect fit.at(points[i]).distance_to(values[i]) <= within }
}

// What happens at one of a few places along the samples.
type Event = nothing | pole_between | pole_on_sample | overload
type Count = Int where 80 <= it <= 200
type Digits = Int where 4 <= it <= 12
data Scan { seed: u16, count: Count, digits: Digits, is_real: Bool, is_noisy: Bool }

fn expect_found(scan: Scan, events: [Event]) {
  var rng = random.new(scan.seed)
  xs = grid(-1.0, 1.0, scan.count)
  (spacing, tolerance) = (xs[1] - xs[0], F64(0.1).powi(scan.digits))
  noise = if scan.is_noisy { 0.05 * tolerance } else { 0.0 }
  var values = xs.map(x => real(x.exp() + noise * rng.normal())), poles = List<F64>()
  for k, event in events {
    place = (2 * k + 1) * scan.count / 8 + rng.below(5)
    if event is :overload { values[place] = real(overload * (0.5 + rng.float())) }
    if event is :nothing | :overload { continue }

    offset = spacing * if event is :pole_between { 0.4 } else { F64(0.1).powi(8 + rng.below(9)) }
    residue = complex(0.5 + rng.float(), if scan.is_real { 0.0 } else { rng.float() }) * spacing
    for i, x in xs { values[i] += residue / (x - xs[place] - offset) }
    poles.push(xs[place] + offset)
  }

  fit = aaa.fit(xs.map(real), values, tolerance, Options { ..safe_across(xs), best_effort: true })
  expect_unspoiled(fit, xs.map(real), values, 100.0, tolerance)
  expect fit.meets_tolerance() == not events.has(:overload)
  flagged = fit.flagged_poles()
  expect flagged.size == poles.size
  for k, pole in poles {
    expect flagged[k].location.distance_to(real(pole)) < 0.01 * spacing
  }
}

test "no huge samples spoil the fit of the others, or hide a pole" (
  scan: Scan,
  others: [Event; 3],
) {
  set_time_limit(120s)
  expect_found(scan, others.list() + [each(Event.pole_on_sample, Event.overload)])
}

// Generated inputs found this. The closer look has a false pole right by one of the overloads.
test "a pole that rounding made doesn't bear an overload out" {
  scan = Scan { seed: 3, count: 101, digits: 12, is_real: false, is_noisy: true }
  expect_found(scan, [:nothing, :overload, :overload, :overload])
}

test "a sample on a multiple pole is fitted" {
  xs = plain_grid()
  (order, tolerance) = (each(2, 3), each(1e-4, 1e-12))
  ys = xs.map(x => x.exp() / (x - 0.3).powi(order))
  fit = aaa.fit_real(xs, ys, tolerance, safe_across(xs))
  expect_unspoiled(fit, xs.map(real), ys.map(real), 1e7, tolerance)
  expect fit.flagged_poles().size == order
}

test "the largest float can stand for the value at a pole" {
  xs = plain_grid()
  (unit, tolerance) = (each(1.0, 1e-3), each(1e-9, 1e-12))
  ys = xs.map(x => if x == 0.0 { F64.max_value() } else { unit * (1.0 / x + x.sin()) })
  expect_flagged(aaa.fit_real(xs, ys, tolerance, safe_across(xs)), [(0.0, unit)])
}

test "a huge sample that the others' growth leads to is fitted" {
  xs = plain_grid() + [200.0]
  fit = aaa.fit_real(xs, xs.map(x => x * x * x), 1e-12)
  expect fit.at_real(0.505).is_near(F64(0.505).powi(3), 1e-12)
}

test "an overload at a kink, or beside a pole, gets no pole of its own" {
  xs = plain_grid()
  var ys = each(
    xs.map(x => (x - 0.3).abs()),
    xs.map(x => (x - 0.3).abs().sqrt()),
    xs.map(x => 1.0 / (x - 0.303)),
    xs.map(x => 1.0 / (x - 0.300001)),
  )
  ys[130] = overload
  tolerance = each(1e-6, 1e-10)
  fit = aaa.fit_real(xs, ys, tolerance, Options { best_effort: true })
  expect fit.error == overload
  expect_unspoiled(fit, xs.map(real), ys.map(real), 1e3, tolerance)
}

test "an ordinary outlier is left out beside a sample on a pole" {
  xs = plain_grid()
  var ys = xs.map(x => 1.0 / (x - 0.3))
  ys[40] += 0.5
  fit = aaa.fit_real(xs, ys, 1e-12, safe_across(xs))
  expect fit.error.is_near(0.5, 1e-10)
  expect_flagged(fit, [(0.3, 1.0)])
}

test "without cleanup, a huge sample is like any other" {
  xs = tan_grid(100)
  fit = aaa.fit_real(xs, xs.map(x => x.tan()), 1e-13, Options { cleanup: false })
  expect fit.support().size == 2
}

test "a sample on a pole that's too weak for the tolerance is fitted" {
  xs = plain_grid()
  (residue, tolerance) = (each(1e-4, 1e-7), each(0.1, 1e-2, 1e-4))
  ys = xs.map(x => x.exp() + residue / (x - 0.3))
  fit = aaa.fit_real(xs, ys, tolerance, safe_across(xs))
  expect_unspoiled(fit, xs.map(real), ys.map(real), 10.0, tolerance)
  expect_flagged(fit, [(0.3, residue)])
}

test "close samples across a very tall peak are all fitted by its one pole" {
  (width, tolerance) = (each(1e-10, 1e-12), each(1e-3, 1e-8, 1e-12))
  pole = complex(0.305, width)
  zs = (plain_grid() + grid(-3.0, 3.0, 20).map(x => pole.re + x * width)).map(real)
  values = zs.map(z => real(z.re.exp()) + 0.002 / (z - pole))
  fit = aaa.fit(zs, values, tolerance)
  expect_unspoiled(fit, zs, values, 10.0, tolerance)
  peaks = fit.poles.filter(found => found.location.distance_to(pole) < 0.1)
  expect peaks.size == 1 and peaks[0].location.distance_to(pole) < 0.01 * width
}

test "merged sweeps that both land on a pole are fitted, though rounding decides their values" {
  shift = each(1.2e-16, 5e-16, 1e-14)
  xs = plain_grid() + plain_grid().map(x => x + shift)
  ys = xs.map(x => (pi * x).tan())
  fit = aaa.fit_real(xs, ys, 1e-12, safe_across(xs))
  expect_unspoiled(fit, xs.map(real), ys.map(real), 100.0, 1e-12)
  expect_flagged(fit, [(-0.5, -1.0 / pi), (0.5, -1.0 / pi)])
}

test "merged sweeps that both land on a multiple pole are fitted" {
  xs = plain_grid() + plain_grid().map(x => x + 2.3e-16)
  order = each(2, 3)
  ys = xs.map(x => x.exp() / (x - 0.3).powi(order))
  fit = aaa.fit_real(xs, ys, each(1e-9, 1e-12, 1e-13), safe_across(xs))
  found = fit.poles.filter(pole => pole.location.distance_to(real(0.3)) < 1e-5)
  expect found.size == order and found.any(pole => pole.is_flagged)
}

test "a sample on a pole is fitted among as few as ten" {
  (count, place) = (each(10..=21), each(0, 3, 5, 9))
  xs = List.filled_by(count, k => 0.5 * pi + 2.0 * F64(k - place) / F64(count))
  ys = xs.map(x => x.tan())
  fit = aaa.fit_real(xs, ys, 1e-13)
  expect_unspoiled(fit, xs.map(real), ys.map(real), 100.0, 1e-13)
  expect fit.poles.count(pole => pole.location.distance_to(real(0.5 * pi)) < 0.01) == 1
}

test "samples on poles are fitted at a tolerance that rounding puts out of the others' reach" {
  set_time_limit(120s)
  xs = List.filled_by(2001, k => -1.0 + F64(k) / 1000.0)
  fit = aaa.fit_real(xs, xs.map(x => (10.0 * pi * x).tan()), 1e-13)
  expect fit.at_real(0.0125).is_near((0.125 * pi).tan(), 1e-10)
}
