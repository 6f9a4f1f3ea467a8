// The poles, residues and zeros of a barycentric form.
//
// A mirrored form's are listed only on and above the real line, as its support points are. So each
// that isn't real stands for a pair, and the search can't part the two.

import ../numeric/complex { Complex }
import ../numeric/expansion { PoleTerm, precise_expansion, real_expansion, rough_expansion }
import ../numeric/real_sum { RealSum }
import ../numeric/roots { Fraction, NoConvergence, roots }
import ./barycentric { Barycentric }

// Near a pole, the function is close to `residue / (z - location)`.
pub data Pole {
  location: Complex,
  residue: Complex,

  // Whether it's on the interval that the caller declared safe, or too close for the samples to
  // rule that out. That's within rounding of it, 10 times closer to it than to any sample, or a
  // million times closer to a sample on it than to every other sample.
  is_flagged: Bool = false,
}

// The magnitude of the residue.
pub fn Pole.strength(self) -> F64 { @residue.abs() }

// A caller gets precise poles, whose terms add up to the function however close they are. The
// search makes do with rough ones, which are quicker to find.
pub type Accuracy = rough | precise

// A mirrored form's poles are precise whatever is asked for. The search has to see them just where
// the caller will, since the last bit can decide whether one is stable.
pub fn poles_of(form: Barycentric, at_least: Accuracy = :rough) -> List<Pole> fails NoConvergence {
  claim if succeeds {
    every pole in result { not pole.is_flagged }
  }

  terms = if form.is_mirrored {
    real_expansion(real_numerator(form), real_denominator(form))
      .map(term => PoleTerm { ..term, pole: snapped(term.pole) })
  } else if at_least is :precise {
    precise_expansion(numerator(form), denominator(form))
  } else {
    rough_expansion(numerator(form), denominator(form))
  }

  terms.map(term => Pole { location: term.pole, residue: term.residue })
}

// Returns the locations that `poles_of(form)` would give, without the work of finding their
// residues.
pub fn places_of_poles(form: Barycentric) -> List<Complex> fails NoConvergence {
  if form.is_mirrored {
    real_denominator(form).roots().map(snapped)
  } else {
    roots(denominator(form))
  }
}

// A pole that's right of the imaginary axis by less than its last bit is on it.
fn snapped(pole: Complex) -> Complex {
  if 0.0 < pole.re <= F64.epsilon() * pole.im { Complex { ..pole, re: 0.0 } } else { pole }
}

pub fn zeros_of(form: Barycentric) -> List<Complex> fails NoConvergence {
  if form.is_mirrored { real_numerator(form).roots() } else { roots(numerator(form)) }
}

// Returns a mirrored form's value at infinity.
pub fn constant_of(form: Barycentric) -> F64 {
  form.far_node?.value else (real_numerator(form).leading() / real_denominator(form).leading())
}

// These two are a mirrored form's whole sums.
pub fn real_numerator(form: Barycentric) -> RealSum {
  RealSum { fractions: numerator(form), constant: form.far_node.map(far => far.weight * far.value) }
}

pub fn real_denominator(form: Barycentric) -> RealSum {
  RealSum { fractions: denominator(form), constant: form.far_node?.weight }
}

fn numerator(form: Barycentric) -> List<Fraction> {
  List.filled_by(form.support.size, j => {
    Fraction { node: form.support[j].point, coefficient: form.weights[j] * form.support[j].value }
  })
}

fn denominator(form: Barycentric) -> List<Fraction> {
  List.filled_by(form.support.size, j => {
    Fraction { node: form.support[j].point, coefficient: form.weights[j] }
  })
}
