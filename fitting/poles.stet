// The poles, residues and zeros of a barycentric form.
//
// A mirrored form's are listed only on and above the real line, as its support points are. So each
// that isn't real stands for a pair, and the search can't part the two.

import ../numeric/complex { Complex }
import ../numeric/expansion { expansion }
import ../numeric/real_sum { RealSum }
import ../numeric/roots { Fraction, NoConvergence, residues, roots }
import ./barycentric { Barycentric }

// Near a pole, the function is close to `residue / (z - location)`.
pub data Pole {
  location: Complex,
  residue: Complex,

  // Whether it's in the interval that the caller declared safe.
  is_flagged: Bool = false,
}

// The magnitude of the residue.
pub fn Pole.strength(self) -> F64 { @residue.abs() }

// Returns the poles for a caller, whose terms add up to the function however close they are.
pub fn precise_poles_of(form: Barycentric) -> List<Pole> fails NoConvergence {
  claim if succeeds {
    every pole in result { not pole.is_flagged }
  }

  if form.is_mirrored { return mirrored_poles(form) }
  expansion(numerator(form), denominator(form))
    .map(term => Pole { location: term.pole, residue: term.residue })
}

// The search makes do with these, which are quicker to find, and rough where they're close.
pub fn poles_of(form: Barycentric) -> List<Pole> fails NoConvergence {
  claim if succeeds {
    every pole in result { not pole.is_flagged }
  }

  if form.is_mirrored { return mirrored_poles(form) }
  below = denominator(form)
  locations = roots(below)
  found = residues(numerator(form), below, locations)
  List.filled_by(locations.size, k => Pole { location: locations[k], residue: found[k] })
}

// Returns where those poles are, without the work of finding their residues.
pub fn places_of_poles(form: Barycentric) -> List<Complex> fails NoConvergence {
  if form.is_mirrored {
    real_denominator(form).roots().map(snapped)
  } else {
    roots(denominator(form))
  }
}

fn mirrored_poles(form: Barycentric) -> List<Pole> fails NoConvergence {
  below = real_denominator(form)
  locations = below.roots()
  found = real_numerator(form).residues(below, locations)
  List.filled_by(locations.size, k => Pole { location: snapped(locations[k]), residue: found[k] })
}

// A pole that's right of the imaginary axis by less than its last bit is on it.
fn snapped(pole: Complex) -> Complex {
  if 0.0 < pole.re <= F64.epsilon() * pole.im { Complex { ..pole, re: 0.0 } } else { pole }
}

pub fn zeros_of(form: Barycentric) -> List<Complex> fails NoConvergence {
  if form.is_mirrored { real_numerator(form).roots() } else { roots(numerator(form)) }
}

// Returns a mirrored form's value at infinity.
pub fn constant_of(form: Barycentric) -> F64 {
  form.far_node?.value else (real_numerator(form).leading() / real_denominator(form).leading())
}

// These two are a mirrored form's whole sums.
pub fn real_numerator(form: Barycentric) -> RealSum {
  RealSum { fractions: numerator(form), constant: form.far_node.map(far => far.weight * far.value) }
}

pub fn real_denominator(form: Barycentric) -> RealSum {
  RealSum { fractions: denominator(form), constant: form.far_node?.weight }
}

fn numerator(form: Barycentric) -> List<Fraction> {
  List.filled_by(form.support.size, j => {
    Fraction { node: form.support[j].point, coefficient: form.weights[j] * form.support[j].value }
  })
}

fn denominator(form: Barycentric) -> List<Fraction> {
  List.filled_by(form.support.size, j => {
    Fraction { node: form.support[j].point, coefficient: form.weights[j] }
  })
}
