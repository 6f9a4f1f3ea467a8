// A sum of partial fractions that's real on the real line, with its roots and residues.
// expansion.stet says why those aren't found in the same way as a plain sum's.

import ./columns { largest_part }
import ./complex { Complex, with_conjugates }
import ./precise_sum { PreciseSum, ratio_at }
import ./roots { Fraction, NoConvergence, roots, rough_residues, symmetrical }

// Each fraction stands for itself plus its conjugate. A list of roots has none below the real line,
// since each that's above it stands for a pair.
pub data RealSum { fractions: List<Fraction>, constant: F64? }

pub fn RealSum.at(self, z: Complex) -> Complex {
  var sum = Complex { re: @constant else 0.0 }
  for Fraction { node, coefficient } in @fractions {
    sum += coefficient / (z - node) + coefficient.conj() / (z - node.conj())
  }

  sum
}

fn RealSum.nodes(self) -> List<Complex> {
  with_conjugates(@fractions.map(fraction => fraction.node))
}

// The number of roots, counting any at infinity.
fn RealSum.degree(self) -> Int { @nodes().size - Int(@constant is none) }

fn RealSum.precise(self) -> PreciseSum {
  PreciseSum.split(@fractions.map(with_conjugate), @constant)
}

// The leading coefficient of the numerator, which is the sum times Π (z - node).
pub fn RealSum.leading(self) -> F64 { @precise().leading().re }

// Returns the numerator's finite roots. Polishing needs all of them, so they stay rough if one is
// at infinity, and so do their residues.
pub fn RealSum.roots(self) -> List<Complex> fails NoConvergence {
  // Tiny coefficients on tiny nodes would underflow. A power of two changes no root.
  plain = @plain()
  exponent = largest_part(plain.map(fraction => fraction.coefficient)).frexp().1
  var found =
    roots(plain.map(term => Fraction { ..term, coefficient: term.coefficient.ldexp(-exponent) }))
  if found.size == @degree() { found = @precise().polished(found) else found }
  symmetrical(found).filter(root => root.im >= 0.0)
}

// Returns the residues of this sum over another, at all of the other's roots.
pub fn RealSum.residues(self, below: RealSum, poles: [Complex]) -> List<Complex> {
  all = with_conjugates(poles)
  if all.size < below.degree() { return rough_residues(@plain(), below.plain(), poles) }
  copy @precise().residues(below.precise(), all)[..poles.size]
}

// A point that's clear of the scaled samples, and that no round number's root is near.
const probe = Complex { re: 1.618, im: 1.414 }

// Returns the sum over these nodes whose numerator is this one's, with some roots added and
// removed.
pub fn RealSum.remade(
  self,
  nodes: [Complex],
  has_constant: Bool,
  added: [Complex],
  removed: [Complex],
) -> RealSum {
  precise = @precise()
  (before, after) = (@nodes(), with_conjugates(nodes))
  above = with_conjugates(added) + before.filter(node => not after.has(node))
  below = with_conjugates(removed) + after.filter(node => not before.has(node))
  fractions = nodes.map(node => {
    whole = precise.at(node) * ratio_at(node, above, below.filter(other => other != node))
    Fraction {
      node,
      coefficient: if node.im == 0.0 { Complex { re: 0.5 * whole.re } } else { whole },
    }
  })

  sum = RealSum { fractions, constant: none }
  if not has_constant { return sum }
  rest = precise.at(probe) * ratio_at(probe, above, below) - sum.precise().at(probe)
  RealSum { ..sum, constant: rest.re }
}

// A real point that's clear of the scaled samples.
const aside = Complex { re: 2.0 }

// Returns fractions with the same numerator. Dividing by (z - aside) makes one of the constant.
fn RealSum.plain(self) -> List<Fraction> {
  var all = List<Fraction>()
  for Fraction { node, coefficient } in @fractions {
    scaled = if @constant is none { coefficient } else { coefficient / (node - aside) }
    all += with_conjugate(Fraction { node, coefficient: scaled })
  }

  if @constant is not none { all.push(Fraction { node: aside, coefficient: @at(aside) }) }
  all
}

// At a real node, the two are one fraction.
fn with_conjugate(fraction: Fraction) -> List<Fraction> {
  Fraction { node, coefficient } = fraction
  if node.im == 0.0 {
    return [Fraction { node, coefficient: coefficient + coefficient.conj() }]
  }

  [fraction, Fraction { node: node.conj(), coefficient: coefficient.conj() }]
}
