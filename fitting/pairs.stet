// Lists a system's poles and zeros in full, from those on and above the real line.

import ../numeric/complex { Complex, with_conjugates }
import ./poles { Pole }

pub fn paired_poles(upper: [Pole]) -> List<Pole> {
  var all = List<Pole>()
  for pole in upper {
    if pole.location.im == 0.0 {
      all.push(Pole { ..pole, residue: Complex { re: pole.residue.re } })
    } else {
      all.push(pole)
      all.push(Pole { ..pole, location: pole.location.conj(), residue: pole.residue.conj() })
    }
  }

  all.sorted_by(pole => (pole.location.re, pole.location.im))
}

pub fn paired_zeros(upper: [Complex]) -> List<Complex> {
  with_conjugates(upper).sorted_by(z => (z.re, z.im))
}
