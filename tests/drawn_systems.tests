// Draws stable systems and noise, and judges each fit by the truth that it was drawn from.

import aaa { Fit, Options }
import random
import ./factors { expect_own_roots }
import ./helpers { complex, grid, has_pole_near, real }
import ./resonances { Resonance, response }
import ./sweeps { Sweep }

type ModeCount = Int where 1 <= it <= 3
type LagCount = Int where 0 <= it <= 2

data Rig { seed: u16, modes: ModeCount, lags: LagCount, is_even: Bool, has_constant: Bool }

// Each resonance is somewhere in a band of its own, and they're about equally tall.
fn Rig.resonances(self) -> List<Resonance> {
  var rng = random.stream(@seed, 0)
  List.filled_by(@modes, k => {
    place = (F64(k) + 0.1 + 0.8 * rng.float()) / F64(@modes)
    frequency = if @is_even { 100.0 + 800.0 * place } else { 3.0 * F64(200.0).pow(place) }
    damping = 0.02 + 0.04 * rng.float()
    Resonance { frequency, damping, gain: (0.5 + rng.float()) * damping }
  })
}

// These are above the band, which ends at 1,000.
fn Rig.unseen(self) -> List<Resonance> {
  var rng = random.stream(@seed, 1)
  List.filled_by(4, _ => Resonance {
    frequency: 1100.0 + 3000.0 * rng.float(),
    damping: 0.01 * rng.float(),
    gain: 0.1 * rng.normal(),
  })
}

// The frequencies are shuffled, and the noise is a share of the peak.
fn Rig.sweep(self, modes: [Resonance], noise: F64) -> Sweep {
  var rng = random.stream(@seed, 2)
  var frequencies = if @is_even {
    grid(0.0, 1000.0, 201)
  } else {
    grid(0.0, 3.0, 201).map(power => F64(10.0).pow(power))
  }

  rng.shuffle(edit frequencies)
  var sweep = Sweep(frequencies, s => {
    var sum = response(modes, s) + if @has_constant { 0.1 } else { 0.0 }
    for corner in [20.0, 200.0][..@lags] { sum += 0.3 * corner / (s + corner) }
    sum
  })

  peak = sweep.values.map(value => value.abs()).max() else panic("there are values")
  for edit value in sweep.values {
    value += complex(rng.normal(), rng.normal()) * (noise * peak)
  }

  sweep
}

fn Rig.expect_poles(self, fit: Fit, noise: F64) {
  expect fit.modes().size == @modes and fit.poles.size == 2 * @modes + @lags
  for mode in @resonances() {
    expect has_pole_near(fit, mode.pole(), (3.0 * noise + 1e-10) * mode.frequency)
  }
}

fn Rig.expect_found(self, noise: F64, tolerance: F64, options: Options) {
  sweep = @sweep(@resonances(), noise)
  fit = sweep.fit(tolerance, options)
  @expect_poles(fit, noise)
  expect_own_roots(fit, sweep.frequencies.map(frequency => complex(0.0, frequency)))
}

// A short search keeps these tests quick, and still has room for many false poles.
const short = Options { max_support: 15 }

test "an exact sweep gives just the system's poles" (rig: Rig) {
  set_time_limit(120s)
  rig.expect_found(0.0, 1e-12, short)
}

test "a noisy sweep gives just the system's poles" (rig: Rig) {
  set_time_limit(120s)
  rig.expect_found(1e-3, 1e-2, short)
}

test "a best effort below the noise gives just the system's poles" (rig: Rig) {
  set_time_limit(120s)
  rig.expect_found(1e-3, 0.0, Options { ..short, best_effort: true })
}

test "a known delay adds no poles, however long it is" (rig: Rig, power: i8, is_noisy: Bool) {
  set_time_limit(120s)
  (noise, tolerance) = if is_noisy { (1e-3, 1e-2) } else { (0.0, 1e-12) }
  sweep = rig.sweep(rig.resonances(), noise).behind(F64(1.5).powi(power))
  rig.expect_poles(sweep.fit(tolerance, short), noise)
}

test "undamped modes are kept stable within the tolerance, whatever the noise does" (rig: Rig) {
  set_time_limit(120s)
  modes = rig.resonances().map(mode => Resonance { ..mode, damping: 0.0 })
  expect rig.sweep(modes, 1e-7).fit(1e-6, short).poles.size <= 2 * rig.modes + rig.lags
}

test "stable poles can stand in for modes outside the band" {
  set_time_limit(120s)
  (noise, tolerance) = each((0.0, 1e-4), (0.0, 1e-9), (1e-6, 1e-5), (1e-3, 1e-2))
  var unstable = 0
  for seed in 0..20 {
    rig = Rig {
      seed: u16(seed),
      modes: 2,
      lags: seed % 3,
      is_even: seed % 2 == 0,
      has_constant: false,
    }

    sweep = rig.sweep(rig.resonances() + rig.unseen(), noise)
    expect sweep.fit(tolerance, short).meets_tolerance()
    free = sweep.fit(tolerance, short, may_be_unstable: true)
    unstable += Int(free.poles.any(pole => pole.location.re > 0.0))
  }

  expect unstable >= 2
}
