// Lists a system's poles and zeros in full, from those on and above the real line.

import ../numeric/complex { Complex }
import ./poles { Pole }

// Each pole is real with a real residue, or has a conjugate with the conjugate residue and its
// flag.
pub spec fn are_paired(poles: [Pole]) -> Bool {
  every pole in poles {
    if pole.location.im == 0.0 {
      pole.residue.im == 0.0
    } else {
      any other in poles {
        identical(other, image(pole)) or identical(pole, image(other))
      }
    }
  }
}

spec fn image(pole: Pole) -> Pole {
  location = Complex { re: pole.location.re, im: -pole.location.im }
  Pole { ..pole, location, residue: Complex { re: pole.residue.re, im: -pole.residue.im } }
}

// Whether the pole is at one of these or at its conjugate, and has its flag.
pub spec fn comes_from(pole: Pole, upper: [Pole]) -> Bool {
  any other in upper {
    identical(pole.location.re, other.location.re)
      and identical(pole.location.im.abs(), other.location.im.abs())
      and pole.is_flagged == other.is_flagged
  }
}

pub fn paired_poles(upper: [Pole]) -> List<Pole> {
  claim are_paired(result)
  claim every pole in result { comes_from(pole, upper) }

  var all = List<Pole>()
  for pole in upper {
    if pole.location.im == 0.0 {
      all.push(Pole { ..pole, residue: Complex { re: pole.residue.re } })
    } else {
      all.push(pole)
      all.push(Pole { ..pole, location: pole.location.conj(), residue: pole.residue.conj() })
    }
  }

  all.sorted_by(pole => (pole.location.re, pole.location.im))
}

pub fn paired_zeros(upper: [Complex]) -> List<Complex> {
  proved require upper.all(z => z.is_finite())
  claim result.all(z => z.is_finite())
  claim every z in result {
    any other in result { other.re == z.re and other.im == -z.im }
  }

  var all = List<Complex>()
  for zero in upper {
    all.push(zero)
    if zero.im != 0.0 { all.push(zero.conj()) }
  }

  all.sorted_by(z => (z.re, z.im))
}
