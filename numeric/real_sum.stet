// A sum of partial fractions that's real on the real line, with its roots and residues.
//
// A system is simulated from its poles and residues, so their errors mustn't add up. The roots that
// plain floats find are each those of a slightly different sum, which at a double pole costs every
// digit. So they're polished here in about twice the precision.

import math { ExactSum }
import ./columns { largest_part }
import ./complex { Complex, one, with_conjugates, zero }
import ./roots { Fraction, NoConvergence, residues, roots, symmetrical }

// Each fraction stands for itself plus its conjugate. A list of roots has none below the real line,
// since each that's above it stands for a pair.
pub data RealSum { fractions: List<Fraction>, constant: F64? }

pub fn RealSum.at(self, z: Complex) -> Complex {
  var sum = Complex { re: @constant else 0.0 }
  for Fraction { node, coefficient } in @fractions {
    sum += coefficient / (z - node) + coefficient.conj() / (z - node.conj())
  }

  sum
}

fn RealSum.nodes(self) -> List<Complex> {
  with_conjugates(@fractions.map(fraction => fraction.node))
}

// The number of roots, counting any at infinity.
fn RealSum.degree(self) -> Int { @nodes().size - Int(@constant is none) }

// A multiple pole has no residues, and round numbers can make one exact. So each coefficient is
// taken to go on past its last bit, by this share, which splits the pole as rounding usually does.
fn excess(position: Size) -> F64 { 0.1 * F64.epsilon() * F64(position + 1).sin() }

// The leading coefficient of the numerator, which is the sum times Π (z - node).
pub fn RealSum.leading(self) -> F64 {
  if @constant is some(constant) { return constant }
  var sum = ExactSum.new()
  for j, fraction in @fractions {
    sum.add_all([fraction.coefficient.re, fraction.coefficient.re * excess(j)])
  }

  2.0 * sum.value()
}

// Returns the numerator's finite roots.
pub fn RealSum.roots(self) -> List<Complex> fails NoConvergence {
  // Tiny coefficients on tiny nodes would underflow. A power of two changes no root.
  plain = @plain()
  exponent = largest_part(plain.map(fraction => fraction.coefficient)).frexp().1
  var found =
    roots(plain.map(term => Fraction { ..term, coefficient: term.coefficient.ldexp(-exponent) }))
  if found.size == @degree() { found = @polished(found) else found }
  symmetrical(found).filter(root => root.im >= 0.0)
}

// Returns the residues of this sum over another, at all of the other's roots.
pub fn RealSum.residues(self, below: RealSum, poles: [Complex]) -> List<Complex> {
  all = with_conjugates(poles)
  if all.size < below.degree() { return residues(@plain(), below.plain(), poles) }
  leading = below.leading()
  List.filled_by(poles.size, k => @deflated(all, k) / leading)
}

// A point that's clear of the scaled samples, and that no round number's root is near.
const probe = Complex { re: 1.618, im: 1.414 }

// Returns the sum over these nodes whose numerator is this one's, with some roots added and
// removed.
pub fn RealSum.remade(
  self,
  nodes: [Complex],
  has_constant: Bool,
  added: [Complex],
  removed: [Complex],
) -> RealSum {
  (before, after) = (@nodes(), with_conjugates(nodes))
  above = with_conjugates(added) + before.filter(node => not after.has(node))
  below = with_conjugates(removed) + after.filter(node => not before.has(node))
  fractions = nodes.map(node => {
    whole = @precisely_at(node) * ratio_at(node, above, below.filter(other => other != node))
    Fraction {
      node,
      coefficient: if node.im == 0.0 { Complex { re: 0.5 * whole.re } } else { whole },
    }
  })

  sum = RealSum { fractions, constant: none }
  if not has_constant { return sum }
  rest = @precisely_at(probe) * ratio_at(probe, above, below) - sum.precisely_at(probe)
  RealSum { ..sum, constant: rest.re }
}

// A real point that's clear of the scaled samples.
const aside = Complex { re: 2.0 }

// Returns fractions with the same numerator. Dividing by (z - aside) makes one of the constant.
fn RealSum.plain(self) -> List<Fraction> {
  var all = List<Fraction>()
  for Fraction { node, coefficient } in @fractions {
    scaled = if @constant is none { coefficient } else { coefficient / (node - aside) }
    if node.im == 0.0 {
      all.push(Fraction { node, coefficient: scaled + scaled.conj() })
    } else {
      all.push(Fraction { node, coefficient: scaled })
      all.push(Fraction { node: node.conj(), coefficient: scaled.conj() })
    }
  }

  if @constant is not none { all.push(Fraction { node: aside, coefficient: @at(aside) }) }
  all
}

// Simple roots take two sweeps, and a cluster a few dozen.
const max_sweeps = 200

// Improves estimates of all of the roots, by the Weierstrass iteration. It's none if they don't
// settle, as where nodes are so close that their terms cancel even in twice the precision.
fn RealSum.polished(self, rough: [Complex]) -> List<Complex>? {
  var estimates = copy rough
  leading = @leading()
  for _ in 0..max_sweeps {
    var is_settled = true
    for k in 0..estimates.size {
      step = @deflated(estimates, k) / leading
      if not step.is_finite() { return none }
      estimates[k] -= step
      if step.largest_part() > @rounding_at(estimates[k]) { is_settled = false }
    }

    if is_settled { return estimates }
  }

  none
}

fn RealSum.rounding_at(self, z: Complex) -> F64 {
  gap = @fractions.map(fraction => (z - fraction.node).largest_part()).min()
    else panic("a sum with a root has a node")
  4.0 * F64.epsilon() * max(z.largest_part(), gap)
}

// Returns the numerator at point k, divided by its offset from each of the other points.
fn RealSum.deflated(self, points: [Complex], k: Size) -> Complex {
  z = points[k]
  others = points[..k] + points[k + 1..]
  @precisely_at(z) * ratio_at(z, @nodes().filter(node => node != z), others)
}

// Returns the sum, even where its terms all but cancel. At a node, it's that node's coefficient.
fn RealSum.precisely_at(self, z: Complex) -> Complex {
  var parts: List<Complex> = [Complex { re: @constant else 0.0 }]
  for j, Fraction { node, coefficient } in @fractions {
    if z == node and z.im == 0.0 { return coefficient + coefficient.conj() }
    for (point, top) in [(node, coefficient), (node.conj(), coefficient.conj())] {
      if z == point { return top }
      term = top / (z - point)
      parts.extend([term, remainder(top, term, z, point) / (z - point) + term * excess(j)])
    }
  }

  Complex {
    re: math.exact_sum(parts.map(part => part.re)),
    im: math.exact_sum(parts.map(part => part.im)),
  }
}

// Returns top - quotient × (z - node), with just one rounding.
fn remainder(top: Complex, quotient: Complex, z: Complex, node: Complex) -> Complex {
  factors = [1.0, quotient.re, quotient.re, quotient.im, quotient.im]
  Complex {
    re: math.exact_dot(factors, [top.re, -z.re, node.re, z.im, -node.im]),
    im: math.exact_dot(factors, [top.im, -z.im, node.im, -z.re, node.re]),
  }
}

// Returns Π (z - above) / Π (z - below). The exponent is kept apart, so that nothing overflows on
// the way.
fn ratio_at(z: Complex, above: [Complex], below: [Complex]) -> Complex {
  var ratio = one, exponent = 0
  for k in 0..max(above.size, below.size) {
    if k < above.size { ratio = ratio * (z - above[k]) }
    if k < below.size { ratio = ratio / (z - below[k]) }
    if not 1e-20 < ratio.largest_part() < 1e20 {
      shift = ratio.largest_part().frexp().1
      ratio = ratio.ldexp(-shift)
      exponent += shift
    }
  }

  ratio.ldexp(exponent)
}
