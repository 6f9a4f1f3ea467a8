// Fits of known systems behind a delay.

import aaa { BadSamples, BadSetting, Interval, Options, OutOfRange, ToleranceMissed }
import ./helpers { complex, has_pole_near, real, rounded }
import ./resonances { Resonance, response, structure }
import ./sweeps { Sweep, cable, even_frequencies, lag_and_mode, log_frequencies }

test "a filter behind a cable gets just its three poles" {
  corner = 5e10
  frequencies = List.filled_by(1000, k => F64(k + 1) * 1e8)
  sweep = Sweep(frequencies, s => corner / (s + corner) * Resonance(corner, 0.5).at(s))
  fit = sweep.behind(5e-9).fit(1e-10)
  expect fit.poles.size == 3 and fit.delay() == 5e-9
  expect fit.poles.filter(pole => pole.location.im == 0.0) is [lag]
    and lag.location.re.is_near(-corner, 1000.0)
    and lag.residue.re.is_near(corner, 1000.0)
  expect fit.modes() is [found]
    and found.natural_frequency.is_near(corner, 1000.0)
    and found.damping_ratio.is_near(0.5, 1e-8)
}

test "a rounded sweep gives the structure's poles, and more if its delay is too short" {
  set_time_limit(120s)
  measured = Sweep(log_frequencies(), s => rounded(cable(s, 0.01) * response(structure, s), 3))
  (delay, fewest, most) = each((0.01, 6, 6), (0.009, 7, 21), (0.0, 22, 22))
  fit = Sweep { ..measured, delay }.fit(1e-4)
  expect fewest <= fit.poles.size <= most
  for Resonance { frequency, damping, .. } in structure {
    expect fit.modes().any(
      found => found.natural_frequency.is_near(frequency, 0.01)
        and found.damping_ratio.is_near(damping, 1e-4)
    )
  }
}

test "the constant and residues leave the delay out, and the values include it" {
  fit = lag_and_mode().behind(0.5).fit(1e-11)
  expect fit.poles.size == 3 and fit.constant().is_near(2.0, 1e-8)
  expect fit.poles.filter(pole => pole.location.im == 0.0) is [lag]
    and lag.location.re.is_near(-1.0, 1e-8)
    and lag.residue.re.is_near(1.0, 1e-8)
  expect fit.at_real(1.0).is_near(2.1051913674, 1e-8)
  expect fit.at_frequency(10.1).distance_to(complex(5.2218688727, -0.2201492684)) <= 1e-8
  expect [1.0, -3.0, 1e4, -1e4].all(x => fit.at(real(x)).im == 0.0)
}

test "an unstable system behind a delay misses the tolerance, unless it's allowed" {
  set_time_limit(120s)
  sweep = Sweep(even_frequencies(), s => Resonance(10.0, -0.1).at(s)).behind(0.5)
  expect sweep.fit(1e-9) fails ToleranceMissed { .. }

  fit = sweep.fit(1e-9, may_be_unstable: true)
  expect fit.poles.size == 2
  expect [9.9498743711, -9.9498743711].all(im => has_pole_near(fit, complex(1.0, im), 1e-7))
}

test "an undamped pair behind a delay is flagged" {
  sweep =
    Sweep(even_frequencies(), s => 1.0 / (s * s + 10.0) + Resonance(10.0, 0.1).at(s)).behind(0.5)
  fit = sweep.fit(1e-10, Options { safe: Interval { low: 0.0, high: 50.0 } })
  expect fit.poles.size == 4 and fit.flagged_poles().size == 2
  for pole in fit.flagged_poles() {
    expect pole.location.upper().distance_to(complex(0.0, 3.1622776602)) <= 1e-8
  }
}

test "a delay leaves the zeros where they were" {
  (plain, fit) = (lag_and_mode().fit(1e-11), lag_and_mode().behind(0.5).fit(1e-11))
  expect fit.zeros.size == 3
  expect plain.zeros.all(zero => fit.zeros.any(other => other.distance_to(zero) <= 1e-8))
}

test "one pole and one zero are found behind a delay, with cleanup or without" {
  sweep = Sweep(even_frequencies(), s => (s + 3.0) / (s + 1.0)).behind(0.5)
  fit = sweep.fit(1e-11, Options { cleanup: each(true, false) })
  expect fit.poles is [pole]
    and pole.location.distance_to(real(-1.0)) <= 1e-9
    and pole.residue.distance_to(real(2.0)) <= 1e-9
  expect fit.zeros is [zero] and zero.distance_to(real(-3.0)) <= 1e-9
  expect fit.modes().is_empty() and fit.constant().is_near(1.0, 1e-9)
}

test "a cable alone has no poles" {
  gain = each(0.7, -1e300, 1e-300, 0.0)
  fit = Sweep(even_frequencies(), _ => real(gain)).behind(0.5).fit(1e-14)
  expect fit.poles.is_empty() and fit.constant().is_near(gain, 1e-14 * gain.abs())
}

test "behind a delay, samples on poles are fitted and an overload is left out" {
  var sweep = Sweep(even_frequencies(), s => 1.0 / (s + 1e-17) + Resonance(10.0 + 1e-14, 0.0).at(s))
    .behind(0.5)
  expect sweep.fit(1e-12).poles.size == 3

  overload = each(9.9e37, F64.max_value())
  sweep.values[each(100..110)] = real(overload)
  fit = sweep.fit(1e-12, Options { best_effort: true })
  expect fit.poles.size == 3 and fit.error == overload
}

test "a delay that's too long costs poles, and then the tolerance or stability" {
  set_time_limit(120s)
  measured = Sweep(even_frequencies(), s => {
    rounded(cable(s, 0.5) * (Resonance(10.0, 0.02).at(s) + 1.0 / (s + 1.0) + 2.0), 3)
  })

  near = Sweep { ..measured, delay: 0.51 }.checked_fit(1e-4, Options {}, false)
  expect near.poles.size > 3 and near.constant().abs() > 1000.0

  far = Sweep { ..measured, delay: 0.6 }
  expect far.fit(1e-4) fails ToleranceMissed { .. }
  expect far.fit(1e-4, may_be_unstable: true).poles.any(pole => pole.location.re > 0.0)
}

const level = Sweep([1.0, 2.0, 1e10], _ => real(1.0))

test "a bad delay is reported after other bad settings, and before bad samples" {
  sweep = Sweep { ..level, delay: each(-0.5, -5e-324, F64.infinity(), -F64.infinity(), F64.nan()) }
  expect sweep.fit(1e-6) fails BadSetting(:delay)
  expect "{BadSetting.delay}".contains("delay")

  expect sweep.fit(-1.0) fails BadSetting(:tolerance)
  expect sweep.fit(1e-6, Options { max_support: 0 }) fails BadSetting(:max_support)
  expect sweep.fit(1e-6, Options { safe: Interval { low: 1.0, high: 0.0 } }) fails BadSetting(:safe)
  expect Sweep { ..sweep, values: [] }.fit(1e-6) fails BadSetting(:delay)
}

test "a phase that's too large for a float is out of range, if the samples are good" {
  var sweep = Sweep { ..level, delay: 1e300 }
  expect sweep.fit(1e-6, Options { best_effort: each(false, true) }) fails OutOfRange(_)
  expect sweep.fit(1e-6) fails OutOfRange(failure) and "{failure}".contains("delay")
  sweep.values[2] = real(each(0.0, 9.9e37))
  expect sweep.fit(1e-6) fails OutOfRange(_)
  sweep.frequencies[1] = -2.0
  expect sweep.fit(1e-6) fails BadSamples(:negative_frequency(1))
}

test "a delay of 0 or -0 is no delay" {
  without = aaa.fit_system(level.frequencies, level.values, 1e-6)
  for fit in [without, Sweep { ..level, delay: each(0.0, -0.0) }.fit(1e-6)] {
    expect fit.poles.is_empty() and fit.constant().is_near(1.0, 1e-12) and fit.delay().bits() == 0
  }

  expect aaa.fit_real([1.0], [1.0], 1e-6).delay() == 0.0
}
