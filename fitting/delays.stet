// A rational function behind a known delay T, which multiplies it by e^(-sT).
//
// The delay is taken out of the samples before the search, which never sees it, and is put back
// whenever the fit is evaluated.

import ../numeric/complex { Complex }
import ./loewner { OutOfRange }
import ./samples { Sample }

// Returns the samples that would have been measured without the delay.
pub fn without_delay(take samples: List<Sample>, delay: F64) -> List<Sample> fails OutOfRange {
  if delay == 0.0 { return samples }
  if samples.any(sample => not (delay * sample.point.im).is_finite()) { fail OutOfRange {} }

  advanced =
    samples.map(sample => Sample { ..sample, value: delayed(sample.value, sample.point, -delay) })
  if advanced.any(sample => not sample.value.is_finite()) { fail OutOfRange {} }
  advanced
}

// Returns the value times e^(-s × delay).
fn delayed(value: Complex, s: Complex, delay: F64) -> Complex {
  // `Complex.polar` gives up on angles beyond 2^53.
  angle = -delay * s.im
  turned = value * Complex { re: angle.cos_full_range(), im: angle.sin_full_range() }
  Complex { re: times_exp(turned.re, -delay * s.re), im: times_exp(turned.im, -delay * s.re) }
}

// Returns x × e^power, which may fit in a float where e^power doesn't. Its fourth root then does.
fn times_exp(x: F64, power: F64) -> F64 {
  if x == 0.0 or power == 0.0 { return x }
  root = (0.25 * power).exp()
  x * root * root * root * root
}
