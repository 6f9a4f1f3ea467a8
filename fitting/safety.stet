// Flags the poles that are on or right next to the interval that the caller declared safe.

import ../numeric/complex { Complex }
import ./poles { Pole }

// A stretch of the real line, or a system's band of frequencies, including both ends. An end can be
// infinite.
pub data Interval { low: F64, high: F64 }

// Whether z is on the interval, within rounding of it, or 10 times closer to it than to any point.
// It also counts if it sits on a point of the interval.
pub spec fn Interval.is_next_to(self, z: Complex, points: [Complex]) -> Bool {
  gap = distance(z, Complex { re: min(max(z.re, @low), @high) })
  (z.im == 0.0 and @low <= z.re <= @high)
    or gap <= 16.0 * F64.epsilon() * z.re.abs()
    or ((10.0 * gap).is_finite() and every point in points { 10.0 * gap <= distance(z, point) })
    or any point in points {
      point.im == 0.0 and @low <= point.re <= @high and sits_on(z, point, points)
    }
}

// Whether z is at least a million times closer to the point than to every other.
spec fn sits_on(z: Complex, point: Complex, points: [Complex]) -> Bool {
  reach = 1e6 * distance(z, point)
  reach.is_finite() and every other in points { other == point or reach <= distance(z, other) }
}

// The same for a band of frequencies along the imaginary axis, and z or its conjugate above the
// real one.
pub spec fn Interval.is_band_next_to(self, z: Complex, frequencies: [F64]) -> Bool {
  @is_next_to(Complex { re: z.im.abs(), im: z.re }, frequencies.map(re => Complex { re }))
}

// `hypot` ignores signs, but the prover can't see that, so they're dropped first.
spec fn distance(a: Complex, b: Complex) -> F64 { (a.re - b.re).abs().hypot((a.im - b.im).abs()) }

// There are no false alarms. Rounding aside, a pole that's nearer to some sample than to any
// place in the interval doesn't count.
pub proof fn far_poles_do_not_count(safe: Interval, z: Complex, points: [Complex], i: Size) {
  require safe.low <= safe.high, z.is_finite(), i < points.size
  require not (z.im == 0.0 and safe.low <= z.re <= safe.high)
  require every re: F64 {
    if safe.low <= re <= safe.high {
      distance(z, Complex { re }) > max(distance(z, points[i]), 1e-14 * z.re.abs())
    }
  }

  claim not safe.is_next_to(z, points)

  re = min(max(z.re, safe.low), safe.high)
  gap = distance(z, Complex { re })
  prove safe.low <= re <= safe.high
  prove gap > distance(z, points[i]) and gap > 1e-14 * z.re.abs()
  prove gap > 16.0 * F64.epsilon() * z.re.abs()
  prove 10.0 * gap >= gap

  // Nor does it sit on a point of the interval, since point i is nearer.
  prove every point in points {
    if point.im == 0.0 and safe.low <= point.re <= safe.high { not sits_on(z, point, points) }
  } by {
    equal_points_are_equally_far(z, point, Complex { re: point.re })
    equal_points_are_equally_far(z, point, points[i])
    prove 1e6 * distance(z, point) >= distance(z, point) or distance(z, point).is_nan()
  }
}

// They may differ in the sign of a zero.
proof fn equal_points_are_equally_far(z: Complex, a: Complex, b: Complex) {
  claim if z.is_finite() and a == b { identical(distance(z, a), distance(z, b)) }

  // `hypot` gets the same bits for the real part.
  equal_floats_are_equally_far(z.re, a.re, b.re)

  // It does for the imaginary part too.
  equal_floats_are_equally_far(z.im, a.im, b.im)
}

proof fn equal_floats_are_equally_far(x: F64, a: F64, b: F64) {
  claim if x.is_finite() and a == b { identical((x - a).abs(), (x - b).abs()) }
}

// Rounding or noise can push a real pole a little off the line or past an end, and splits a double
// one into a pair on either side. So a pole also counts if it's this many times closer to the
// interval than to any sample, since the function then spikes far above what the samples show.
const closeness = 10.0

pub fn flagged(poles: [Pole], safe: Interval, points: [Complex]) -> List<Pole> {
  // Only the flags change.
  claim result.size == poles.size
  claim every k, pole in result {
    identical(pole, Pole { ..poles[k], is_flagged: pole.is_flagged })
  }

  claim every pole in result {
    if pole.location.im == 0.0 and safe.low <= pole.location.re <= safe.high { pole.is_flagged }
  }

  claim every pole in result { pole.is_flagged == safe.is_next_to(pole.location, points) }

  poles.map(pole => {
    is_flagged = safe.has(pole.location) or safe.nearly_has(pole.location, points)
    Pole { ..pole, is_flagged }
  })
}

// The same for a band of frequencies. Swapping a pole's parts lays the imaginary axis on the real
// line.
pub fn flagged_in_band(poles: [Pole], band: Interval, frequencies: [F64]) -> List<Pole> {
  claim result.size == poles.size
  claim every k, pole in result {
    identical(pole, Pole { ..poles[k], is_flagged: pole.is_flagged })
  }

  claim every pole in result {
    pole.is_flagged == band.is_band_next_to(pole.location, frequencies)
  }

  points = frequencies.map(re => Complex { re })
  poles.map(pole => {
    z = Complex { re: pole.location.im.abs(), im: pole.location.re }
    Pole { ..pole, is_flagged: band.has(z) or band.nearly_has(z, points) }
  })
}

fn Interval.has(self, z: Complex) -> Bool { z.im == 0.0 and @low <= z.re <= @high }

fn Interval.nearly_has(self, z: Complex, points: [Complex]) -> Bool {
  gap = gap_between(z, Complex { re: min(max(z.re, @low), @high) })
  if gap <= 16.0 * F64.epsilon() * z.re.abs() { return true }
  if @has_sample_under(z, points) { return true }

  // Two distances that have both overflowed would compare as equal.
  reach = closeness * gap
  reach.is_finite() and points.all(point => reach <= gap_between(z, point))
}

// Samples can't settle whether a pole that one of them lands on is just inside or just outside.
fn Interval.has_sample_under(self, z: Complex, points: [Complex]) -> Bool {
  nearest = points.min_by(point => (z - point).largest_part()) else return false
  points.any(point => {
    reach = 1e6 * gap_between(z, point)

    // Trying the nearest point first rules out all of the others without a pass over the list.
    @has(point)
      and reach.is_finite()
      and (nearest == point or reach <= gap_between(z, nearest))
      and points.all(other => other == point or reach <= gap_between(z, other))
  })
}

fn gap_between(a: Complex, b: Complex) -> F64 {
  offset = a - b
  Complex { re: offset.re.abs(), im: offset.im.abs() }.abs()
}
