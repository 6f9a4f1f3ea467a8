// Frequency responses with known resonances, as an instrument would measure them.

import aaa { Complex, Fit }
import ./helpers { complex, grid }

pub data Mode { frequency: F64, damping: F64, gain: F64 = 1.0 }

pub fn Mode.resonance(self) -> Complex {
  complex(-@damping, (1.0 - @damping * @damping).sqrt()) * @frequency
}

pub fn response(modes: [Mode], s: Complex) -> Complex {
  var sum = complex(0.0, 0.0)
  for mode in modes {
    square = mode.frequency * mode.frequency
    sum += mode.gain * square / (s * s + s * (2.0 * mode.damping * mode.frequency) + square)
  }

  sum
}

// Returns points from i to 10,000i.
pub fn log_sweep(count: Size) -> List<Complex> {
  grid(0.0, 4.0, count).map(power => complex(0.0, F64(10.0).pow(power)))
}

pub fn rounded(z: Complex, decimals: Int) -> Complex {
  complex(z.re.round_to(decimals), z.im.round_to(decimals))
}

pub fn has_pole_near(fit: Fit, location: Complex, within: F64) -> Bool {
  fit.poles.any(pole => pole.location.distance_to(location) <= within)
}

// The fit has each resonance, and its only other poles stand for their mirror images.
pub fn is_clean(fit: Fit, modes: [Mode]) -> Bool {
  fit.poles.size <= 2 * modes.size
    and fit.poles.count(pole => pole.location.im > 0.0) == modes.size
    and modes.all(mode => has_pole_near(fit, mode.resonance(), 0.05))
}
