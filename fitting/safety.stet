// Flags the poles in the interval that the caller declared safe.

import ../numeric/complex { Complex }
import ./poles { Pole }
import ./samples { Sample }

// A stretch of the real line, including both ends. An end can be infinite.
pub data Interval { low: F64, high: F64 }

// Rounding or noise can push a real pole a little off the line or past an end, and splits a double
// one into a pair on either side. So a pole also counts if it's this many times closer to the
// interval than to any sample, since the function then spikes far above what the samples show.
const closeness = 100.0

pub fn flagged(poles: [Pole], safe: Interval, samples: [Sample]) -> List<Pole> {
  claim result.size == poles.size
  claim every pole in result {
    if pole.location.im == 0.0 and safe.low <= pole.location.re <= safe.high { pole.is_flagged }
  }

  poles.map(pole => {
    is_flagged = safe.has(pole.location) or safe.nearly_has(pole.location, samples)
    Pole { ..pole, is_flagged }
  })
}

fn Interval.has(self, z: Complex) -> Bool { z.im == 0.0 and @low <= z.re <= @high }

fn Interval.nearly_has(self, z: Complex, samples: [Sample]) -> Bool {
  distance = z.distance_to(Complex { re: min(max(z.re, @low), @high) })
  is_rounding = distance <= 16.0 * F64.epsilon() * z.abs()
  is_rounding or samples.all(sample => closeness * distance <= z.distance_to(sample.point))
}
