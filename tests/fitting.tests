import aaa { BadSamples, BadSetting, Complex, Interval, Options, OutOfRange, ToleranceMissed }
import ./helpers { complex, grid, real, unit_circle }

test "a smooth function takes few support points, and is right between the samples" {
  xs = grid(-1.0, 1.0, 100)
  fit = aaa.fit_real(xs, xs.map(x => x.exp()), 1e-13)
  expect fit.support().size <= 7 and fit.meets_tolerance() and fit.is_real
  expect fit.allowed_error == 1e-13 * F64(1.0).exp()
  for x in grid(-1.0, 1.0, 333) { expect fit.at_real(x).is_near(x.exp(), 1e-12) }
}

test "a rational function on the unit circle is recovered, inside it too" {
  zs = unit_circle(60)
  fit = aaa.fit(zs, zs.map(z => (z + 2.0) / (z * z - complex(0.0, 1.5))), 1e-13)
  expect fit.support().size == 3 and not fit.is_real
  expect fit.at(real(0.0)).distance_to(complex(0.0, 4.0 / 3.0)) < 1e-13
}

test "the worst-fitted sample is adopted first" {
  xs = grid(0.0, 1.0, 11)
  fit = aaa.fit_real(xs, xs.map(x => 1.0 / (1.1 - x)), 1e-13)
  expect fit.support().map(sample => sample.index) == [10, 0]
}

test "a looser tolerance takes fewer support points" {
  xs = grid(0.0, 1.0, 200)
  ys = xs.map(x => x.sqrt())
  expect aaa.fit_real(xs, ys, 1e-3).support().size < aaa.fit_real(xs, ys, 1e-9).support().size
}

test "one sample or equal values give a constant, and two samples give a line" {
  expect aaa.fit_real([3.0], [7.0], 0.0).at_real(-5.0).is_near(7.0, 1e-14)
  expect aaa.fit_real([1.0, 2.0, 3.0], [0.0, 0.0, 0.0], 0.0).at_real(9.0) == 0.0
  expect aaa.fit_real([1.0, 2.0], [10.0, 20.0], 0.0).at_real(5.0).is_near(50.0, 1e-12)
}

test "the units of the points and of the values don't matter" {
  (across, up) = (each(1e-290, 1.0, 1e290), each(1e-290, 1.0, 1e290))
  xs = grid(-1.0, 1.0, 40)
  fit = aaa.fit_real(xs.map(x => x * across), xs.map(x => x.exp() * up), 1e-12)
  expect (fit.at_real(0.123 * across) / up).is_near(F64(0.123).exp(), 1e-11)
}

test "a missed tolerance fails, unless a best effort was asked for" {
  xs = grid(-1.0, 1.0, 100)
  ys = xs.map(x => x.exp())
  fit = aaa.fit_real(xs, ys, 1e-13, Options { max_support: 3, best_effort: true })
  expect fit.support().size == 3 and not fit.meets_tolerance() and 1e-6 < fit.error < 1e-2

  missed = ToleranceMissed { error: fit.error, allowed_error: fit.allowed_error }
  _ = aaa.fit_real(xs, ys, 1e-13, Options { max_support: 3 }) catch ToleranceMissed(failure) {
    expect failure == missed
    return
  }

  panic("the fit should have failed")
}

// A constant through either of these misses the other by 3e308, which is too much for a float.
const extremes: List<F64> = [1.5e308, -1.5e308]

test "a value whose magnitude overflows has no tolerance to go by" {
  expect aaa.fit([real(0.0)], [complex(1.5e308, 1.5e308)], 0.1) fails OutOfRange {}
}

test "an infinite error is a missed tolerance" {
  options = Options { max_support: 1 }
  expect aaa.fit_real([0.0, 1.0], extremes, 1.0, options) fails ToleranceMissed { .. }
  fit = aaa.fit_real([0.0, 1.0], extremes, 1.0, Options { ..options, best_effort: true })
  expect fit.error == F64.infinity() and not fit.meets_tolerance()
}

test "an infinite error doesn't meet a tolerance that has overflowed too" {
  options = Options { max_support: 1, best_effort: each(false, true) }
  expect aaa.fit_real([0.0, 1.0], extremes, 1.5, options) fails OutOfRange {}
  expect aaa.fit_real([0.0, 1.0], [1e10, -1e10], 1e300, options).error == 2e10
}

test "bad input is refused" {
  expect aaa.fit_real(
    [1.0],
    [1.0],
    each(-1e-9, F64.nan(), F64.infinity()),
  ) fails BadSetting.tolerance
  expect aaa.fit_real([1.0], [1.0], 0.1, Options { max_support: 0 }) fails BadSetting.max_support
  expect aaa.fit_real([], [], 0.1) fails BadSamples.empty
  expect aaa.fit_real([1.0, 1.0], [1.0, 2.0], 0.1) fails BadSamples.conflict(0, 1)
  expect aaa.fit_real([0.0, 5e-324, 1e300], [9.0, 1.0, 2.0], 0.0) fails OutOfRange {}
  expect aaa.fit_real(
    [4.4e-262, 9.8e46, -1.0, 0.0],
    [0.0, 0.0, 1.0, -0.37],
    0.1,
  ) fails OutOfRange {}
}

fn refusal(points: [F64], values: [F64], tolerance: F64, options: Options = Options {}) -> Text {
  _ = aaa.fit_real(points, values, tolerance, options) catch e { return "{e}" }
  panic("the fit should have failed")
}

test "a refusal says what's wrong, and where" {
  expect refusal([1.0, 2.0], [1.0], 0.1) == "there are 2 points but 1 values"
  expect refusal([1.0, 2.0], [1.0, F64.nan()], 0.1) == "sample 1 has an infinity or a NaN"
  expect refusal([1.0, 2.0, 1.0], [1.0, 2.0, 3.0], 0.1).starts_with("samples 0 and 2 give")
  expect refusal([1.0], [1.0], -0.1).starts_with("the tolerance has to be")
  expect refusal([0.0, 1.0], [0.0, 4.0], 0.25, Options { max_support: 1 })
    .starts_with("the fit's error is 4, and the tolerance allows 1:")
}

test "a refusal of no samples, no support points or a backward interval says so" {
  expect refusal([], [], 0.1) == "there are no samples"
  expect refusal([1.0], [1.0], 0.1, Options { max_support: 0 })
    == "max_support has to be at least 1"
  expect refusal([1.0], [1.0], 0.1, Options { safe: Interval { low: 1.0, high: 0.0 } })
    == "the safe interval's ends have to be numbers, with the low one first"
}

test "the first of each repeated sample is the support point" {
  fit = aaa.fit_real([0.0, 0.0, 1.0, 1.0], [1.0, 1.0, 3.0, 3.0], 1e-12)
  expect fit.support().map(sample => sample.index).sorted() == [0, 2]
  expect fit.poles.is_empty()
  expect fit.zeros is [zero] and zero.distance_to(real(-0.5)) <= 1e-12
  expect fit.at_real(0.5).is_near(2.0, 1e-12)
}

test "a line through points near the largest float is right between them" {
  fit = aaa.fit_real([-1e308, 1e308], [-1.0, 1.0], 1e-12)
  expect fit.at_real(9e307).is_near(0.9, 1e-14)
}

type Exponent = Int where -1000 <= it <= 1023

// A power of two changes no digits, so the answers have to be the same.
test "a fit is the same function in any unit of its points" (exponent: Exponent, at: (i8, i8)) {
  xs = grid(-1.9, 1.9, 20)
  ys = xs.map(x => 1.0 / (1.0 + x * x) + x)
  z = complex(F64(at.0), F64(at.1)) / 64.5
  plain = aaa.fit_real(xs, ys, 1e-12).at(z)
  for power in [exponent, 1023] {
    fit = aaa.fit_real(xs.map(x => x.ldexp(power)), ys, 1e-12)
    expect fit.at(z.ldexp(power)).distance_to(plain) <= 1e-12 * (1.0 + plain.abs_squared())
  }
}
