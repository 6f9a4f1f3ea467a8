// Draws structures, spacings and noise, and judges each fit by the truth that it was drawn from.

import aaa { Complex, Fit, Options }
import random
import ./factors { expect_own_roots }
import ./helpers {
  best_effort_up_to, complex, grid, has_pole_near, noisy, real, rounded, unit_circle,
}
import ./resonances { Resonance, is_clean, response }
import ./sweeps { log_points }

type Spacing = even | logarithmic | shuffled
type Noise = normal | uniform | rounding
type ModeCount = Int where 1 <= it <= 4
type Decimals = Int where 3 <= it <= 7

// The noise has the standard deviation of rounding to this many decimals.
data Measurement { seed: u16, count: ModeCount, spacing: Spacing, noise: Noise, decimals: Decimals }

fn Measurement.deviation(self) -> F64 { F64(0.1).powi(@decimals) / F64(12.0).sqrt() }

// Each resonance is somewhere in a band of its own.
fn Measurement.modes(self) -> List<Resonance> {
  var rng = random.stream(@seed, 0)
  List.filled_by(@count, k => {
    place = (F64(k) + 0.1 + 0.8 * rng.float()) / F64(@count)
    frequency = if @spacing is :even { 20.0 + 400.0 * place } else { 4.0 * F64(100.0).pow(place) }
    Resonance { frequency, damping: 0.01 + 0.03 * rng.float(), gain: 0.5 + rng.float() }
  })
}

fn Measurement.fit(
  self,
  modes: [Resonance],
  deviations: F64,
  options: Options = Options {},
) -> Fit {
  var rng = random.stream(@seed, 1)
  var points = log_points(301)
  match @spacing {
    :even => points = grid(1.0, 600.0, 301).map(w => complex(0.0, w))
    :logarithmic => {}
    :shuffled => rng.shuffle(edit points)
  }

  values = points.map(s => {
    exact = response(modes, s)
    match @noise {
      :normal => exact + complex(rng.normal(), rng.normal()) * @deviation()
      :uniform => exact + complex(rng.float() - 0.5, rng.float() - 0.5) * F64(0.1).powi(@decimals)
      :rounding => rounded(exact, @decimals)
    }
  })

  largest = values.map(value => value.abs()).max() else panic("there are values")
  fit = aaa.fit(points, values, deviations * @deviation() / largest, options)
  expect_own_roots(fit, points)
  fit
}

test "a best effort has no pole that noise made, and is near the noise" (drawn: Measurement) {
  set_time_limit(120s)
  fit = drawn.fit(drawn.modes(), 0.0, best_effort_up_to(25))
  expect is_clean(fit, drawn.modes()) and fit.error <= 10.0 * drawn.deviation()
}

test "a tolerance well above the noise is met, with no pole that noise made" (drawn: Measurement) {
  set_time_limit(120s)
  for deviations in [10.0, 30.0] {
    expect is_clean(
      drawn.fit(drawn.modes(), deviations, Options { max_support: 25 }),
      drawn.modes(),
    )
  }
}

test "a weak resonance above the noise is kept, and so is a narrow one" (drawn: Measurement) {
  set_time_limit(120s)

  // The peaks are in standard deviations, and the narrow one's falls between two samples. Each
  // has to be placed to within its half-width.
  for (damping, peak) in [(0.03, 25.0), (0.002, 1000.0)] {
    faint = Resonance { frequency: 550.0, damping, gain: 2.0 * damping * peak * drawn.deviation() }
    modes = drawn.modes() + [faint]
    for fit in [
      drawn.fit(modes, 0.0, best_effort_up_to(25)),
      drawn.fit(modes, 10.0, best_effort_up_to(25)),
    ] {
      expect has_pole_near(fit, faint.pole(), damping * faint.frequency)
      expect fit.poles.count(pole => pole.location.im > 0.0) == modes.size
    }
  }
}

type BumpSamples = Int where 80 <= it <= 400

fn expect_clean_bump(seed: Int, count: BumpSamples) {
  var rng = random.new(seed)
  pole = complex(rng.float() - 0.5, 0.1 + 0.2 * rng.float())
  xs = grid(-1.0, 1.0, count)
  exact = xs.map(x => pole.im * pole.im / (real(x) - pole).abs_squared())
  ys = noisy(exact, 0.01, seed)

  // A rare draw stands so far above the rest that it can't be told from a narrow resonance.
  spikes = List.filled_by(count, i => ys[i] - exact[i]).count(miss => miss.abs() > 0.045)
  for fit in [
    aaa.fit_real(xs, ys, 0.1, Options { max_support: 25 }),
    aaa.fit_real(xs, ys, 0.0, best_effort_up_to(25)),
  ] {
    expect fit.poles.size <= 2 + spikes and fit.error <= 0.07
    expect has_pole_near(fit, pole, 0.02) and has_pole_near(fit, pole.conj(), 0.02)
    expect_own_roots(fit, xs.map(real))
  }
}

test "a real bump in loud noise keeps just its two poles" (seed: u16, count: BumpSamples) {
  set_time_limit(120s)
  expect_clean_bump(seed, count)
}

// Generated inputs found these. Two pairs of poles together gained more than one could by luck.
test "looking two pairs ahead doesn't let noise in" {
  set_time_limit(120s)
  (seed, count) = each((19, 111), (199, 99), (283, 117))
  expect_clean_bump(seed, count)
}

// A longer search found this. The two cheapest removals were both of the true pair.
test "a spare pole can't hide behind a true pair" { expect_clean_bump(107, 117) }

test "noisy samples that aren't on a line are cleaned too" (seed: u16, is_scattered: Bool) {
  set_time_limit(120s)
  var rng = random.new(seed)
  poles = List.filled_by(3, k => Complex.polar(1.1, 2.0 * F64(k) + rng.float()))
  points = unit_circle(200).map(z => if is_scattered { z * rng.float().sqrt() } else { z })
  values = points.map(z => {
    var sum = complex(rng.normal(), rng.normal()) * 1e-3
    for pole in poles { sum += 1.0 / (z - pole) }
    sum
  })

  fit = aaa.fit(points, values, 0.0, best_effort_up_to(25))
  expect fit.poles.size == 3 and poles.all(pole => has_pole_near(fit, pole, 0.01))
  expect_own_roots(fit, points)
}

// Generated inputs found this. A mirror image's pole was left half way, on the wrong side.
test "a pole that has far to go is followed to the end" {
  drawn = Measurement { seed: 2, count: 4, spacing: :even, noise: :rounding, decimals: 4 }
  weak = Resonance { frequency: 550.0, damping: 0.03, gain: 1.5 * drawn.deviation() }
  fit = drawn.fit(drawn.modes() + [weak], 10.0, best_effort_up_to(25))
  expect fit.poles.count(pole => pole.location.im > 0.0) == 5
}

// Generated inputs found this. The search met the tolerance with a pole on the wrong side.
test "a fit that needs another mirror image gets it" {
  drawn = Measurement { seed: 21, count: 4, spacing: :even, noise: :rounding, decimals: 4 }
  expect is_clean(drawn.fit(drawn.modes(), 10.0), drawn.modes())
}
