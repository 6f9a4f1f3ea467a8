// Known resonances, for building the responses that tests fit.

import aaa { Complex, Fit }
import ./helpers { complex, has_pole_near }

// The frequency is the natural one, and the damping is a ratio. The gain is the value at 0.
pub data Resonance { frequency: F64, damping: F64, gain: F64 = 1.0 }

pub fn Resonance.new(frequency: F64, damping: F64) -> Resonance { Resonance { frequency, damping } }

pub fn Resonance.at(self, s: Complex) -> Complex {
  square = @frequency * @frequency
  @gain * square / (s * s + s * (2.0 * @damping * @frequency) + square)
}

// Returns the pole that's above the real line.
pub fn Resonance.pole(self) -> Complex {
  complex(-@damping, (1.0 - @damping * @damping).sqrt()) * @frequency
}

pub fn response(resonances: [Resonance], s: Complex) -> Complex {
  var sum = complex(0.0, 0.0)
  for resonance in resonances { sum += resonance.at(s) }
  sum
}

// A lightly damped structure, which many tests measure.
pub const structure: List<Resonance> = [
  Resonance(10.0, 0.02),
  Resonance(55.0, 0.01),
  Resonance(300.0, 0.03),
]

// The fit has each resonance, and its only other poles stand for their mirror images.
pub fn is_clean(fit: Fit, resonances: [Resonance]) -> Bool {
  fit.poles.size <= 2 * resonances.size
    and fit.poles.count(pole => pole.location.im > 0.0) == resonances.size
    and resonances.all(resonance => has_pole_near(fit, resonance.pole(), 0.05))
}
