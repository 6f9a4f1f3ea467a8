// Fits of known systems.

import aaa { BadSamples, BadSetting, Fit, Interval, Options, ToleranceMissed }
import math
import random
import ./helpers { best_effort, best_effort_up_to, complex, grid, real, rounded }
import ./resonances { Resonance, response, structure }
import ./sweeps { Sweep, even_frequencies, lag_and_mode, log_frequencies }

fn expect_structure(fit: Fit, frequency_error: F64, damping_error: F64) {
  expect fit.poles.size == 6 and fit.modes().size == 3
  for k, Resonance { frequency, damping, .. } in structure {
    expect fit.modes()[k].natural_frequency.is_near(frequency, frequency_error)
    expect fit.modes()[k].damping_ratio.is_near(damping, damping_error)
  }
}

test "an exact sweep of a structure gives its six poles" {
  sweep = Sweep(log_frequencies(), s => response(structure, s))
  fit = sweep.fit(1e-12)
  expect_structure(fit, 1e-7, 1e-9)
  expect fit.modes()[0].residue.distance_to(complex(0.0, -5.0010003001)) <= 1e-7
  expect fit.constant().is_near(0.0, 1e-8)
  expect fit.at_frequency(0.0).distance_to(real(3.0)) <= 1e-8

  limited = sweep.fit(1e-12, best_effort_up_to(2))
  expect limited.support().size <= 2 and limited.poles.size <= 4
}

test "a rounded sweep of a structure gives its six poles" {
  (decimals, tolerance, frequency_error, damping_error) =
    each((3, 1e-4, 0.01, 1e-4), (1, 0.01, 0.3, 0.001))
  fit = Sweep(log_frequencies(), s => rounded(response(structure, s), decimals)).fit(tolerance)
  expect_structure(fit, frequency_error, damping_error)
}

test "a branch point doesn't hide the structure" {
  fit = Sweep(log_frequencies(), s => response(structure, s) + 1.0 / (s + 1.0).sqrt()).fit(1e-6)
  for Resonance { frequency, damping, .. } in structure {
    expect fit.modes().any(
      found => found.natural_frequency.is_near(frequency, 0.01)
        and found.damping_ratio.is_near(damping, 1e-4)
    )
  }
}

test "a real pole and a constant are found beside a pair" {
  fit = lag_and_mode().fit(1e-12)
  expect fit.poles.size == 3 and fit.modes().size == 1 and fit.constant().is_near(2.0, 1e-8)
  expect fit.poles.filter(pole => pole.location.im == 0.0) is [lag]
    and lag.location.re.is_near(-1.0, 1e-8)
    and lag.residue.re.is_near(1.0, 1e-8)
}

test "a value at 0 that isn't real counts in the error, and isn't a support point" {
  var sweep = lag_and_mode()
  sweep.values[0] += complex(0.0, 0.001)
  expect sweep.fit(1e-12) fails ToleranceMissed { .. }
  fit = sweep.fit(1e-3)
  expect fit.error >= 0.000999 and fit.support().all(sample => sample.index != 0)

  closest = sweep.fit(1e-12, Options { ..best_effort, cleanup: each(true, false) })
  expect closest.poles.size == 3 and closest.error.is_near(0.001, 1e-12)
}

test "an unstable system misses the tolerance, unless it's allowed" {
  set_time_limit(120s)
  sweep = Sweep(even_frequencies(), s => Resonance(10.0, -0.1).at(s))
  expect sweep.fit(1e-9) fails ToleranceMissed { .. }
  for cleanup in [true, false] {
    expect not sweep.fit(1e-9, Options { ..best_effort, cleanup }).meets_tolerance()
  }

  fit = sweep.fit(1e-9, may_be_unstable: true)
  expect fit.poles.size == 2 and fit.modes().size == 1
  expect fit.modes()[0].natural_frequency.is_near(10.0, 1e-7)
  expect fit.modes()[0].damping_ratio.is_near(-0.1, 1e-8)
}

test "an undamped pair is stable, and is flagged if it's in the safe band" {
  sweep = Sweep(even_frequencies(), s => 1.0 / (s * s + 10.0) + Resonance(10.0, 0.1).at(s))
  fit = sweep.fit(1e-10, Options { safe: Interval { low: 0.0, high: 50.0 } })
  expect fit.poles.size == 4 and fit.flagged_poles().size == 2
  expect fit.modes().map(found => found.is_flagged) == [true, false]
  for pole in fit.flagged_poles() {
    expect pole.location.upper().distance_to(complex(0.0, 3.1622776602)) <= 1e-8
  }

  expect sweep.fit(1e-10, Options { safe: Interval { low: 4.0, high: 50.0 } })
    .flagged_poles()
    .is_empty()
}

test "an overload is left out of a structure's fit" {
  var sweep = Sweep(log_frequencies(), s => response(structure, s))
  sweep.values[250] = real(9.9e37)
  expect sweep.fit(1e-12) fails ToleranceMissed(missed) and missed.error == 9.9e37
  fit = sweep.fit(1e-12, best_effort)
  expect fit.error == 9.9e37
  expect_structure(fit, 1e-7, 1e-9)
}

test "a negative frequency is a bad sample, and other bad input fails as for any fit" {
  ones = List.filled(3, real(1.0))
  expect aaa.fit_system([1.0, -2.0, 3.0], ones, 1e-9) fails BadSamples(:negative_frequency(1))
  expect aaa.fit_system([1.0, F64.nan(), 3.0], ones, 1e-9) fails BadSamples(:not_finite(1))
  expect aaa.fit_system([1.0, 2.0], ones, 1e-9) fails BadSamples(:sizes_differ(2, 3))
  expect aaa.fit_system([], [], 1e-9) fails BadSamples(:empty)
  expect aaa.fit_system([1.0, -2.0, 3.0], ones, -1.0) fails BadSetting(:tolerance)
  expect aaa.fit_system([1.0, -0.0, 3.0], ones, 1e-9).poles.is_empty()
}

test "a refusal of a negative frequency names its sample" {
  expect aaa.fit_system([1.0, -2.0, 3.0], List.filled(3, real(1.0)), 0.1) fails BadSamples(failure)
    and "{failure}" == "sample 1 has a negative frequency"
}

test "a conflict is reported before a negative frequency" {
  values = [1.0, 1.0, 3.0].map(real)
  expect aaa.fit_system([-1.0, 2.0, 2.0], values, 0.1) fails BadSamples(:conflict(1, 2))
}

test "rounding adds no poles to lags that a sweep passes by many decades" {
  set_time_limit(120s)
  corners = [1.0, 1e-3, 1e3][..each(1, 2, 3)]
  frequencies = grid(-6.0, 6.0, 401).map(power => F64(10.0).pow(power))
  sweep = Sweep(frequencies, s => math.sum_of(corners, corner => corner / (s + corner)))
  fit = sweep.fit(each(1e-12, 0.0), best_effort_up_to(20))
  expect fit.poles.size == corners.size and fit.error <= 3e-12
}

test "an inductor's pole at infinity is brought in, and leaves the sum half of its digits" {
  fit = Sweep(even_frequencies(), s => s * 0.0173 + 0.31).fit(1e-6)
  [far] = fit.poles else panic("there is one pole")
  expect (fit.constant() - far.residue / far.location).distance_to(real(0.31)) < 1e-6
}

test "a critically damped mode and a free mass have two poles, which add up to the fit" {
  damping = each(0.0, 10.0)
  fit = Sweep(log_frequencies(), s => 1.0 / ((s + damping) * (s + damping))).fit(1e-12)
  sum = math.sum_of(fit.poles, pole => pole.residue / (3.0 - pole.location)) + fit.constant()
  expect fit.poles.size == 2 and (sum.re * (3.0 + damping).powi(2)).is_near(1.0, 1e-5)
}

test "a noisy resistor has no poles" {
  var rng = random.new(each(0..5))
  fit = Sweep(even_frequencies(), _ => complex(rng.normal(), rng.normal()) * 0.01 + 50.0).fit(2e-3)
  expect fit.poles.is_empty() and fit.constant().is_near(50.0, 0.005)
}

test "the units don't matter, and the fit tends to its constant" {
  (unit, size) = (each(1e-150, 1.0, 1e150), each(1e-150, 1e150))
  Sweep { frequencies, values, delay: _ } = lag_and_mode()
  fit = aaa.fit_system(
    frequencies.map(frequency => frequency * unit),
    values.map(value => value * size),
    1e-12,
  )
  expect fit.poles.size == 3 and (fit.modes()[0].natural_frequency / unit).is_near(10.0, 1e-9)
  expect (fit.constant() / size).is_near(2.0, 1e-9)
  expect (fit.at_frequency(F64.max_value()) / size).distance_to(real(2.0)) < 1e-9
}

test "a bad sample is left out, and one on an undamped pole is fitted" {
  var sweep =
    Sweep(log_frequencies(), s => response(structure, s) + Resonance(100.0 + 1e-13, 0.0).at(s))
  options = Options { safe: Interval { low: 0.0, high: 1e4 } }
  expect sweep.fit(1e-12, options).modes().map(found => found.is_flagged)
    == [false, false, true, false]

  sweep.values[50] += 0.5
  fit = sweep.fit(1e-12, options)
  expect fit.poles.size == 8 and fit.error.is_near(0.5, 1e-9)
}

test "a stable fit can match a system whose unstable pole is far from the band" {
  sweep = Sweep(even_frequencies(), s => Resonance(10.0, 0.1).at(s) + 1.0 / (s - 200.0))
  expect sweep.fit(1e-6).meets_tolerance()
}

test "a tolerance that no stable fit meets doesn't spoil a best effort" {
  set_time_limit(120s)

  // A constant loss factor isn't causal.
  sweep = Sweep(grid(0.25, 50.0, each(7, 100)), s => 100.0 / (s * s + complex(100.0, 20.0)))
  options = best_effort_up_to(6)
  expect sweep.fit(1e-9, options).error <= 1.25 * sweep.fit(0.1, options).error
}
