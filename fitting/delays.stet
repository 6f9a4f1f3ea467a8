// A rational function behind a known delay T, which multiplies it by e^(-sT).
//
// The delay is taken out of the samples before the search, which never sees it, and is put back
// whenever the fit is evaluated.

import ../numeric/complex { Complex }
import ./barycentric { Barycentric, miss_between }
import ./out_of_range { OutOfRange }
import ./samples { Sample, are_distinct }

pub type Delayed {
  pub readonly rational: Barycentric,
  pub readonly delay: F64,

  // The rational part's support points, with their values as they were measured. Putting the delay
  // back would give those only to rounding.
  pub readonly support: List<Sample>,
}
  claim are_distinct(@support)
  claim if @delay == 0.0 { identical(@support, @rational.support) }

// The rational part's support points index the measured values.
pub fn Delayed.new(take rational: Barycentric, delay: F64, measured: [Complex]) -> Delayed {
  if delay == 0.0 { return Delayed.plain(rational) }

  support = rational.support.map(sample => Sample { ..sample, value: measured[sample.index] })
  Delayed { rational, delay, support }
}

pub fn Delayed.plain(take rational: Barycentric) -> Delayed {
  Delayed { support: rational.support, rational, delay: 0.0 }
}

// The result isn't finite at a pole, or if s or the delay's phase there isn't finite.
pub fn Delayed.at(self, s: Complex) -> Complex {
  claim if @delay == 0.0 { identical(result, @rational.at(s)) }
  claim every sample in @support {
    if sample.point == s { identical(result, sample.value) }
  }

  if @delay == 0.0 { return @rational.at(s) }
  if @support.first_where(sample => sample.point == s) is some(sample) { return sample.value }

  // Only a system has a delay, so each support point has a mirror image.
  if @support.first_where(sample => sample.point == s.conj()) is some(sample) {
    return sample.value.conj()
  }

  delayed(@rational.at(s), s, @delay)
}

// Returns how far the function is from a value, which is infinite if it has a pole at the point.
pub fn Delayed.miss(self, point: Complex, value: Complex) -> F64 {
  spec plain = @at(point).distance_to(value)
  claim result == if plain >= 0.0 { plain } else { F64.infinity() }

  miss_between(@at(point), value)
}

// Returns the largest miss.
pub fn Delayed.error(self, points: [Complex], values: [Complex]) -> F64 {
  require points.size == values.size

  claim every i in 0..points.size { @miss(points[i], values[i]) <= result }
  claim points.is_empty() or any i in 0..points.size { @miss(points[i], values[i]) == result }

  var worst = 0.0
  for i, point in points {
    // No miss so far is larger than the worst, which is one of them.
    invariant worst >= 0.0 and every k in 0..i { @miss(points[k], values[k]) <= worst }
    invariant if i == 0 {
      worst == 0.0
    } else {
      any k in 0..i { @miss(points[k], values[k]) == worst }
    }

    miss = @miss(point, values[i])
    if miss > worst { worst = miss }
  }

  worst
}

// Returns the samples that would have been measured without the delay.
pub fn without_delay(take samples: List<Sample>, delay: F64) -> List<Sample> fails OutOfRange {
  claim if delay == 0.0 { succeeds and identical(result, old samples) }
  claim if succeeds {
    result.size == (old samples).size and every i, sample in old samples {
      result[i].index == sample.index and identical(result[i].point, sample.point)
    }
  }

  claim if succeeds and delay != 0.0 {
    every sample in old samples { (delay * sample.point.im).is_finite() }
  }

  if delay == 0.0 { return samples }
  if samples.any(sample => not (delay * sample.point.im).is_finite()) { fail OutOfRange {} }

  advanced =
    samples.map(sample => Sample { ..sample, value: delayed(sample.value, sample.point, -delay) })
  if advanced.any(sample => not sample.value.is_finite()) { fail OutOfRange {} }
  advanced
}

// Returns the value times e^(-s × delay).
fn delayed(value: Complex, s: Complex, delay: F64) -> Complex {
  // `Complex.polar` gives up on angles beyond 2^53.
  angle = -delay * s.im
  turned = value * Complex { re: angle.cos_full_range(), im: angle.sin_full_range() }
  Complex { re: times_exp(turned.re, -delay * s.re), im: times_exp(turned.im, -delay * s.re) }
}

// Returns x × e^power, which may fit in a float where e^power doesn't. Its fourth root then does.
fn times_exp(x: F64, power: F64) -> F64 {
  if x == 0.0 or power == 0.0 { return x }
  root = (0.25 * power).exp()
  x * root * root * root * root
}
