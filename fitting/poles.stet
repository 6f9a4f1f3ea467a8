// The poles, residues and zeros of a barycentric form.

import ../numeric/complex { Complex }
import ../numeric/roots { Fraction, NoConvergence, residues, roots }
import ./barycentric { Barycentric }

// Near a pole, the function is close to `residue / (z - location)`.
pub data Pole {
  location: Complex,
  residue: Complex,

  // Whether it's in the interval that the caller declared safe.
  is_flagged: Bool = false,
}

// The magnitude of the residue.
pub fn Pole.strength(self) -> F64 { @residue.abs() }

pub fn poles_of(form: Barycentric) -> List<Pole> fails NoConvergence {
  claim if succeeds {
    every pole in result { not pole.is_flagged }
  }

  below = denominator(form)
  locations = roots(below)
  found = residues(numerator(form), below, locations)
  List.filled_by(locations.size, k => Pole { location: locations[k], residue: found[k] })
}

pub fn zeros_of(form: Barycentric) -> List<Complex> fails NoConvergence { roots(numerator(form)) }

fn numerator(form: Barycentric) -> List<Fraction> {
  List.filled_by(form.support.size, j => {
    Fraction { node: form.support[j].point, coefficient: form.weights[j] * form.support[j].value }
  })
}

fn denominator(form: Barycentric) -> List<Fraction> {
  List.filled_by(form.support.size, j => {
    Fraction { node: form.support[j].point, coefficient: form.weights[j] }
  })
}
