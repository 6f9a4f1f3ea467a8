// Tries the rules in NOTES.md on systems' fits of generated samples, most of which no system gave.

import aaa { BadSamples, BadSetting, Complex, Interval, Options, OutOfRange, ToleranceMissed }
import random
import ./any_fit { Digits, Settings }
import ./helpers { complex, grid, real }
import ./resonances { Resonance }
import ./sweeps { Sweep }

// A system's support points each give two poles, so it gets fewer than a plain fit does.
data Trial { settings: Settings<12>, may_be_unstable: Bool }

fn expect_rules(sweep: Sweep, trial: Trial) {
  tolerance = trial.settings.tolerance()
  options = trial.settings.options(Interval { low: 0.0, high: 5.0 })
  fit = sweep.checked_fit(tolerance, options, trial.may_be_unstable)
  expect fit.constant().is_finite()
  if not fit.meets_tolerance() {
    strict = Options { ..options, best_effort: false }
    expect sweep.checked_fit(tolerance, strict, trial.may_be_unstable) fails ToleranceMissed { .. }
  }
}

// Small whole numbers make ties, zeros and flat stretches common.
test "a system's rules hold for any small numbers" (samples: Map<u8, (i8, i8)>, trial: Trial) {
  set_time_limit(120s)
  if samples.size == 0 { return }
  frequencies = samples.map((frequency, _) => F64(frequency))
  values = samples.map((_, (re, im)) => complex(F64(re), F64(im)))
  expect_rules(Sweep { frequencies: frequencies + frequencies, values: values + values }, trial)
}

// Two samples are on poles, one of them at 0, and a third pole is unstable.
test "a system's rules hold for noisy and huge samples" (
  seed: u16,
  noise: Digits,
  overload: (u8, u8),
  trial: Trial,
) {
  set_time_limit(120s)
  var rng = random.new(seed)
  var sweep = Sweep(grid(0.0, 10.0, 31), s => {
    exact = 1.0 / (s + 1e-17) + Resonance(3.0 + 1e-15, 0.0).at(s) + 1.0 / (s - 30.0)
    exact + complex(rng.normal(), s.im * rng.normal()) * F64(0.1).powi(noise)
  })

  (place, power) = overload
  if place < sweep.values.size { sweep.values[place] = real(F64(10.0).powi(Int(power) + 9)) }
  expect_rules(sweep, trial)
}

test "a sweep of any floats is fitted or refused" (samples: List<(F64, Complex)>, trial: Trial) {
  set_time_limit(120s)
  sweep = Sweep {
    frequencies: samples.map(((x, _)) => x.abs()),
    values: samples.map(((_, y)) => y),
  }

  expect_rules(sweep, trial) catch e { expect e is BadSamples(_) | OutOfRange(_) }
}

test "a system's rules hold for any small numbers and delay" (
  samples: Map<u8, (i8, i8)>,
  tenths: u8,
  trial: Trial,
) {
  set_time_limit(120s)
  if samples.size == 0 { return }
  frequencies = samples.map((frequency, _) => F64(frequency))
  values = samples.map((_, (re, im)) => complex(F64(re), F64(im)))

  // A repeat at the start makes the caller's indexes differ from those of the search.
  sweep = Sweep { frequencies: frequencies[..1] + frequencies, values: values[..1] + values }
  expect_rules(Sweep { ..sweep, delay: F64(tenths) / 10.0 }, trial)
}

test "a sweep of any floats, with any delay, is fitted or refused" (
  samples: List<(F64, Complex)>,
  delay: F64,
  trial: Trial,
) {
  set_time_limit(120s)
  sweep = Sweep {
    frequencies: samples.map(((x, _)) => x.abs()),
    values: samples.map(((_, y)) => y),
    delay: delay.abs(),
  }

  if delay.is_finite() {
    expect_rules(sweep, trial) catch e { expect e is BadSamples(_) | OutOfRange(_) }
  } else {
    expect expect_rules(sweep, trial) fails BadSetting(:delay)
  }
}

// Drawn inputs found that these can keep roots from being polished, or grow more poles than they
// can settle.
test "a system's rules hold for a few samples that all but repeat their frequencies" {
  set_time_limit(120s)
  var rng = random.new(each(0..40))
  frequencies =
    List.filled_by(each(6, 9, 12), i => F64(i / 2) + F64(i % 2) * F64(0.1).powi(1 + rng.below(13)))
  sweep = Sweep(frequencies, _ => real(F64(rng.below(3))))
  expect_rules(sweep, Trial {
    settings: Settings { digits: 9, max_support: 12, cleanup: true },
    may_be_unstable: false,
  })
}

// Generated inputs found this. A support point at 0 can take the place of the far node.
test "joining a huge sample at 0 doesn't pass the limit on support points" {
  sweep = Sweep(grid(0.0, 10.0, 31), s => 1.0 / (s + 1e-17) + 1.0 / (s + 3.0))
  expect sweep.fit(1e-9, Options { max_support: 1, best_effort: true }).poles.size == 2
  expect sweep.fit(1e-9, Options { max_support: 2 }).poles.size == 2
}

// A longer search found this.
test "the zeros are found where the values and frequencies are tiny beside the largest" {
  frequencies: List<F64> = [8.470329472543004e118, 1.0, 5e8, 0.6864468733533773]
  values: List<Complex> = [real(0.0), real(-7.322420763496683e185), real(0.0), complex(0.0, 0.1)]
  trial = Trial {
    settings: Settings { digits: 1, max_support: 2, cleanup: false },
    may_be_unstable: false,
  }

  expect_rules(Sweep { frequencies, values }, trial)
}

// A longer search found this, which once gave a residue of NaN.
test "a system whose residues floats can't work out is out of range" {
  frequencies: List<F64> = [1.0000000000000002e-13, 1.342672588176348e190, 0.0, 908413.2084892871]
  level = 2.685345176352696e190
  values: List<Complex> = [
    real(0.0),
    complex(1e-6, 908413.0),
    real(level),
    complex(level, 454206.0),
  ]
  options = Options { max_support: 2, cleanup: false, best_effort: true }
  expect aaa.fit_system(frequencies, values, 0.1, options, true) fails OutOfRange(_)
}

// A longer search found this, where the least squares overflow.
test "a stable fit is still given if a trial one's poles can't be found" {
  frequencies: List<F64> = [
    7.350589421229728e-171, 3.125e138, 0.0, 1.0, 2.0, 4.0, 2.4, 0.8286527327335385,
  ]
  values = [0.0, 2.0, 0.0, 0.0, 0.0, 1.0, 0.0, 0.0].map(real)
  trial = Trial {
    settings: Settings { digits: 1, max_support: 1, cleanup: false },
    may_be_unstable: false,
  }

  expect_rules(Sweep { frequencies, values }, trial)
}
