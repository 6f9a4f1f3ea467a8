// Describes each conjugate pair of a system's poles as a mode.

import ../numeric/complex { Complex }
import ./poles { Pole }

pub data Mode {
  // The pole with the positive imaginary part, and its residue and flag.
  pole: Complex,
  residue: Complex,
  is_flagged: Bool,

  natural_frequency: F64,
  damping_ratio: F64,  // This is negative for an unstable mode.
}

pub spec fn Mode.describes(self, pole: Pole) -> Bool {
  size = pole.location.re.hypot(pole.location.im)
  identical(Pole { location: @pole, residue: @residue, is_flagged: @is_flagged }, pole)
    and identical(@natural_frequency, size)
    and identical(@damping_ratio, (0.0 - pole.location.re) / size)
}

fn Mode.of(upper: Pole) -> Mode {
  Pole { location, residue, is_flagged } = upper
  natural_frequency = location.abs()

  // Negating would give an undamped mode a ratio of -0.
  damping_ratio = (0.0 - location.re) / natural_frequency
  Mode { pole: location, residue, is_flagged, natural_frequency, damping_ratio }
}

pub fn modes_of(poles: [Pole]) -> List<Mode> {
  modes = poles.filter(pole => pole.location.im > 0.0).map(pole => Mode.of(pole))
  modes.sorted_by(mode => (mode.natural_frequency, mode.damping_ratio))
}
