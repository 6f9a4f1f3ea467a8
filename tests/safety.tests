import aaa { BadSetting, Interval, Options }
import random
import ./helpers { complex, grid, noisy, plain_grid, real, unit_grid }
import ./resonances { Resonance }
import ./sweeps { Sweep, even_frequencies }

fn safe(low: F64, high: F64) -> Options { Options { safe: Interval { low, high } } }

// Returns how many poles are flagged in a fit of f on [-1, 1].
fn flags(f: fn(F64) -> F64, options: Options) -> Size {
  xs = grid(-1.0, 1.0, 100)
  aaa.fit_real(xs, xs.map(f), 1e-13, options).flagged_poles().size
}

test "only the pole inside the interval is flagged, and both are reported" {
  xs = grid(-1.0, 1.0, 100)
  fit = aaa.fit_real(xs, xs.map(x => 1.0 / (x - 0.3) + 1.0 / (x - 1.01)), 1e-13, safe(-1.0, 1.0))
  expect fit.poles.map(pole => pole.is_flagged) == [true, false]
  expect fit.flagged_poles() == [fit.poles[0]]
}

test "nothing is flagged without an interval" {
  expect flags(x => 1.0 / (x - 0.3), Options {}) == 0
}

test "a pole on an end is flagged, whichever way it was rounded" {
  expect flags(x => 1.0 / (x - 0.3), each(safe(0.3, 1.0), safe(-1.0, 0.3), safe(0.3, 0.3))) == 1
}

test "the interval can reach past the samples, and have no end" {
  expect flags(x => 1.0 / (x - 5.0), safe(0.0, F64.infinity())) == 1
  expect flags(x => 1.0 / (x - 5.0), safe(-F64.infinity(), 4.0)) == 0
}

test "a double pole is flagged, though rounding splits it" {
  center = F64(each(-7..8)) / 10.0
  expect flags(x => 1.0 / ((x - center) * (x - center)), safe(-1.0, 1.0)) == 2
}

fn to_three_digits(y: F64) -> F64 {
  unit = F64(10.0).pow(y.log10().floor() - 2.0)
  (y / unit).round() * unit
}

test "a double pole is flagged in samples that have only three digits" {
  xs = plain_grid()
  ys = xs.map(x => to_three_digits(1.0 / (x - 0.303).powi(2)))
  (high, is_flagged) = each((1.0, true), (0.29, false))
  fit = aaa.fit_real(xs, ys, 0.01, safe(-1.0, high))
  expect fit.poles.all(pole => pole.location.distance_to(real(0.303)) < 0.001)
  expect fit.poles.map(pole => pole.is_flagged) == [is_flagged, is_flagged]
}

test "a double pole well between two samples is flagged, whatever its slight noise" (seed: u16) {
  var rng = random.new(seed)
  xs = plain_grid()
  center = xs[20 + rng.below(160)] + 0.003 + 0.004 * rng.float()
  exact = xs.map(x => 1.0 / (x - center).powi(2))
  ys = noisy(exact, 1e-5 * (exact.max() else panic("no values")), seed)
  expect aaa.fit_real(xs, ys, 1e-4, safe(-1.0, 1.0)).flagged_poles().size == 2
}

// These poles are 12.5 and 8.4 times closer to the interval than to any sample.
test "a resonance between two samples is flagged if it's sharp enough" {
  xs = plain_grid()
  (width, is_flagged) = each((0.0004, true), (0.0006, false))
  ys = xs.map(x => 1.0 / ((x - 0.305).powi(2) + width * width))
  fit = aaa.fit_real(xs, ys, 1e-12, safe(-1.0, 1.0))
  expect fit.poles.map(pole => pole.is_flagged) == [is_flagged, is_flagged]
  expect fit.poles[1].location.distance_to(complex(0.305, width)) < 1e-9
}

test "a resonance that the samples show isn't flagged" {
  expect flags(x => 1.0 / (x * x + 1e-4), safe(-1.0, 1.0)) == 0
}

// The nearest sample is 0.01 from each of these poles.
test "a pole off the line is flagged if it's 10 times closer to the interval than to a sample" {
  zs = grid(-1.0, 1.0, 101).map(real)
  (height, is_flagged) = each((0.9e-3, true), (-0.9e-3, true), (1.1e-3, false), (-1.1e-3, false))
  fit = aaa.fit(zs, zs.map(z => 1.0 / (z - complex(0.31, height))), 1e-13, safe(-1.0, 1.0))
  expect fit.poles.map(pole => pole.is_flagged) == [is_flagged]
}

test "a pole isn't flagged for being so far away that its distance overflows" {
  xs = grid(0.0, 1.0, 20)
  values = xs.map(x => 1.0 / complex(x - 15.0, 15.0))
  fit = aaa.fit(xs.map(x => real(x * 1e307)), values, 1e-13, safe(0.0, 1.0))
  expect fit.poles.map(pole => pole.is_flagged) == [false]
}

test "a real pole in complex samples is flagged, though noise moves it off the line" {
  var rng = random.new(each(0..5))
  zs = grid(-1.0, 1.0, 100).map(real)
  values = zs.map(z => complex(1.0, 2.0) / (z - 0.3) + complex(rng.normal(), rng.normal()) * 1e-7)
  fit = aaa.fit(zs, values, 1e-6, safe(-1.0, 1.0))
  expect fit.poles.size == 1 and fit.poles[0].is_flagged and fit.poles[0].location.im != 0.0
}

test "an interval that's backward or isn't made of numbers is refused" {
  options = each(safe(1.0, 0.0), safe(F64.nan(), 1.0), safe(0.0, F64.nan()))
  expect aaa.fit_real([1.0], [1.0], 0.1, options) fails BadSetting.safe
}

test "a pole that a safe sample lands on is flagged, even just outside the interval" {
  (offset, low, is_flagged) =
    each((0.0, 0.0, true), (1e-9, 0.0, true), (1e-6, 0.0, false), (0.0, 0.5, false))

  // A repeated point counts once.
  xs = unit_grid() + [0.0, -0.0][..each(0, 2)]
  ys = xs.map(x => if x + offset == 0.0 { 9.9e37 } else { 1.0 / (x + offset) })
  fit = aaa.fit_real(xs, ys, 1e-10, safe(low, 1.0))
  expect fit.poles.map(pole => pole.is_flagged) == [is_flagged]
}

test "an integrator that overloads where the safe band begins is flagged" {
  var sweep =
    Sweep(even_frequencies(), s => 1.0 / s + Resonance(10.0, 0.1).at(s)).behind(each(0.0, 0.5))
  sweep.values[0] = real(9.9e37)
  fit = sweep.fit(1e-10, safe(0.0, 50.0))
  expect fit.poles.size == 3
  expect fit.flagged_poles() is [pole] and pole.location.abs() < 1e-30
}

// The next sample is 0.01 away, so the line is at 1e-8.
test "a pole is flagged if it's a million times closer to a safe sample than to any other" {
  (distance, is_flagged) = each((0.9e-8, true), (1.1e-8, false))
  (x, direction) = each((0.0, real(-1.0)), (1.0, real(1.0)), (0.5, complex(0.0, 1.0)))
  zs = unit_grid().map(real)
  fit = aaa.fit(zs, zs.map(z => 1.0 / (z - x - direction * distance)), 1e-12, safe(0.0, 1.0))
  expect fit.poles.map(pole => pole.is_flagged) == [is_flagged]
}

test "a system's pair of poles on a sample is flagged if that sample is in the band" {
  (high, count) = each((10.0, 2), (9.9, 0))
  fit = Sweep(even_frequencies(), s => Resonance(10.0, 1e-9).at(s)).fit(1e-10, safe(0.0, high))
  expect fit.poles.size == 2 and fit.flagged_poles().size == count
}

test "a sample off the real line isn't on the interval" {
  zs = unit_grid().map(x => complex(x, 0.1))
  fit = aaa.fit(zs, zs.map(z => 1.0 / (z - zs[50] - 1e-10)), 1e-12, safe(0.0, 1.0))
  expect fit.poles.map(pole => pole.is_flagged) == [false]
}

test "an undamped pair beyond the samples is flagged only if the band reaches it" {
  (options, is_flagged) =
    each((safe(0.0, F64.infinity()), true), (safe(0.0, 50.0), false), (safe(-200.0, -50.0), false))
  fit = Sweep(even_frequencies(), s => 10_000.0 / (s * s + 10_000.0)).fit(1e-11, options)
  expect fit.poles.map(pole => pole.is_flagged) == [is_flagged, is_flagged]
  expect fit.poles[0].location.distance_to(complex(0.0, -100.0)) <= 1e-6
  expect fit.poles[1].location.distance_to(complex(0.0, 100.0)) <= 1e-6
}

test "a system of one frequency has its pole flagged wherever it is, if that frequency is safe" {
  (low, is_flagged) = each((0.0, true), (3.0, false))
  fit = aaa.fit_system([2.0], [complex(0.2, -0.4)], 1e-9, safe(low, 5.0))
  expect fit.error == 0.0
  expect fit.poles is [pole]
    and pole.location.im == 0.0
    and pole.location.re < 0.0
    and pole.is_flagged == is_flagged
}
