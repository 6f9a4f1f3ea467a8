// The poles, residues and zeros of a barycentric form.

import ../numeric/complex { Complex }
import ../numeric/roots { Fraction, NoConvergence, local, roots }
import ./barycentric { Barycentric }

// Near a pole, the function is close to `residue / (z - location)`.
pub data Pole {
  location: Complex,
  residue: Complex,

  // Whether it's in the interval that the caller declared safe.
  is_flagged: Bool = false,
}

// The magnitude of the residue.
pub fn Pole.strength(self) -> F64 { @residue.abs() }

pub fn poles_of(form: Barycentric) -> List<Pole> fails NoConvergence {
  above = numerator(form)
  below = denominator(form)
  roots(below).map(location => {
    Pole { location, residue: local(above, location).value / local(below, location).slope }
  })
}

pub fn zeros_of(form: Barycentric) -> List<Complex> fails NoConvergence { roots(numerator(form)) }

fn numerator(form: Barycentric) -> List<Fraction> {
  List.filled_by(form.support.size, j => {
    Fraction { node: form.support[j].point, coefficient: form.weights[j] * form.support[j].value }
  })
}

fn denominator(form: Barycentric) -> List<Fraction> {
  List.filled_by(form.support.size, j => {
    Fraction { node: form.support[j].point, coefficient: form.weights[j] }
  })
}
