// Frequency responses as an instrument would sweep them, and the rules that every system's fit has
// to keep.

import aaa { Complex, Fit, Options }
import ./any_fit { expect_support_and_error }
import ./helpers { complex, grid, real }
import ./resonances { Resonance }

pub fn log_frequencies() -> List<F64> { List.filled_by(401, k => F64(10.0).pow(F64(k) / 100.0)) }

pub fn even_frequencies() -> List<F64> { List.filled_by(201, k => F64(k) / 4.0) }

// Returns points from i to 10,000i.
pub fn log_points(count: Size) -> List<Complex> {
  grid(0.0, 4.0, count).map(power => complex(0.0, F64(10.0).pow(power)))
}

// The delay is the one that the fit is told of.
pub data Sweep { frequencies: List<F64>, values: List<Complex>, delay: F64 = 0.0 }

pub fn Sweep.new(take frequencies: List<F64>, f: fn(Complex) -> Complex) -> Sweep {
  Sweep { values: frequencies.map(frequency => f(complex(0.0, frequency))), frequencies }
}

pub fn lag_and_mode() -> Sweep {
  Sweep(even_frequencies(), s => 2.0 + 1.0 / (s + 1.0) + Resonance(10.0, 0.1).at(s))
}

// Returns e^(-s × delay).
pub fn cable(s: Complex, delay: F64) -> Complex {
  phase = delay * s.im
  complex(phase.cos_full_range(), -phase.sin_full_range()) / (delay * s.re).exp()
}

pub fn Sweep.behind(self, delay: F64) -> Sweep {
  values =
    List.filled_by(@values.size, i => cable(complex(0.0, @frequencies[i]), delay) * @values[i])
  Sweep { ..self, values, delay }
}

// Fits the sweep, and tries the rules that hold without rounding.
pub fn Sweep.checked_fit(self, tolerance: F64, options: Options, may_be_unstable: Bool) -> Fit {
  fit = aaa.fit_system(@frequencies, @values, tolerance, options, may_be_unstable, @delay)
  expect fit.delay() == @delay
  expect fit.meets_tolerance() or options.best_effort
  expect may_be_unstable or fit.poles.all(pole => pole.location.re <= 0.0)
  expect_real(fit)

  points = @frequencies.map(frequency => complex(0.0, frequency))
  expect_support_and_error(fit, points, @values, options)
  expect points.all(s => fit.at_frequency(s.im) == fit.at(s) or not fit.at(s).is_finite())

  expect fit.poles.size <= 2 * fit.support().size
  for sample in fit.support() {
    expect fit.at_frequency(-sample.point.im) == sample.value.conj()
    expect sample.point.im > 0.0 or sample.value.im == 0.0
  }

  fit
}

fn expect_real(fit: Fit) {
  expect fit.is_real and fit.zeros.all(z => fit.zeros.has(z.conj()))
  for pole in fit.poles {
    expect fit.poles.any(other => {
      other.location == pole.location.conj()
        and other.residue == pole.residue.conj()
        and other.is_flagged == pole.is_flagged
    })
  }
}

// Also tries that the fit is its constant plus its poles' terms, behind its delay, and is what its
// weights say.
pub fn Sweep.fit(
  self,
  tolerance: F64,
  options: Options = Options {},
  may_be_unstable: Bool = false,
) -> Fit {
  fit = @checked_fit(tolerance, options, may_be_unstable)

  // The probes are off the axis, but not so far that a delay leaves nothing to compare.
  probes = @frequencies.chunks(7).map(chunk => {
    s = complex(0.01, 1.0) * (chunk[0] + 0.1)
    complex(s.re / (1.0 + @delay * s.re), s.im)
  })

  height = probes.map(s => fit.at(s).abs()).max() else panic("there is a probe")
  for s in probes {
    var sum = real(fit.constant()), size = height + fit.constant().abs()
    for pole in fit.poles {
      sum += pole.residue / (s - pole.location)
      size += pole.strength() / s.distance_to(pole.location)
    }

    expect fit.at(s).distance_to(cable(s, fit.delay()) * sum) <= 1e-11 * size
    expect fit.at(s).distance_to(by_weights(fit, s)) <= 1e-11 * height
    expect fit.at(s.conj()) == fit.at(s).conj()
  }

  fit
}

// This is README.md's formula.
fn by_weights(fit: Fit, s: Complex) -> Complex {
  var below = real(fit.constant_weight()), above = below * fit.constant()
  for j, sample in fit.support() {
    (own, image) =
      (fit.weights()[j] / (s - sample.point), fit.weights()[j].conj() / (s - sample.point.conj()))
    value = sample.value / cable(sample.point, fit.delay())
    above += own * value + image * value.conj()
    below += own + image
  }

  cable(s, fit.delay()) * above / below
}
