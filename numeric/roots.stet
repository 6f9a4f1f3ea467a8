// Finds the roots of a sum of partial fractions, Σ cⱼ / (z - zⱼ), by the Aberth iteration.
//
// It works on the fractions themselves. Multiplying them out into a polynomial would lose most of
// the digits, and an eigenvalue solver would blur nodes that cluster at a singularity.

import ./complex { Complex, one, zero }

// The nodes of one sum have to be distinct.
pub data Fraction { node: Complex, coefficient: Complex }

pub data NoConvergence {}

pub NoConvergence is Shown {
  fn text(self) -> Text { "the search for the fit's poles and zeros didn't converge" }
}

// Returns the finite roots of the sum's numerator, which is the sum times Π (z - zⱼ), sorted by
// real and then imaginary part. A sum that's zero everywhere has none. If the fractions are real,
// each root is exactly real or has an exact conjugate.
pub fn roots(fractions: [Fraction]) -> List<Complex> fails NoConvergence {
  live = fractions.filter(fraction => fraction.coefficient != zero)
  if live.is_empty() { return [] }

  var found = aberth(without_roots_at_infinity(live))
  if fractions.all(fraction => fraction.node.im == 0.0 and fraction.coefficient.im == 0.0) {
    found = symmetrical(found)
  }

  // Every other term of the numerator vanishes at a node, so a zero coefficient makes it a root.
  for fraction in fractions {
    if fraction.coefficient == zero { found.push(fraction.node) }
  }

  found.sorted_by(root => (root.re, root.im))
}

// The sum times (z - node), where the node is the one nearest to z. Unlike the sum, it's smooth
// there, which matters because a root can be within rounding of a node.
pub data Local {
  node: Complex,
  value: Complex,
  slope: Complex,
  magnitude: F64,  // The total size of the terms in `value`, which bounds its rounding error.
}

pub fn local(fractions: [Fraction], z: Complex) -> Local {
  nearest = fractions.min_by(fraction => (z - fraction.node).largest_part())
    else panic("there is a fraction")

  var value = nearest.coefficient, slope = zero, magnitude = value.largest_part()
  for fraction in fractions {
    if fraction.node == nearest.node { continue }
    offset = z - fraction.node
    term = fraction.coefficient * ((z - nearest.node) / offset)
    value += term
    slope += fraction.coefficient * ((nearest.node - fraction.node) / offset) / offset
    magnitude += term.largest_part()
  }

  Local { node: nearest.node, value, slope, magnitude }
}

// Coefficients whose sum is under this share of their total size are taken to cancel exactly.
const cancellation = 1e-14

// The numerator's leading coefficient is Σ cⱼ. Where that's zero, a root has gone to infinity, and
// the sum times (z - zₖ) is the shorter sum Σ cⱼ (zⱼ - zₖ) / (z - zⱼ), with the same finite roots.
fn without_roots_at_infinity(fractions: [Fraction]) -> List<Fraction> {
  var rest = copy fractions
  loop {
    decreases rest.size

    // The largest coefficient is the one that's changed least by absorbing what's left of the sum.
    k = rest.find_max_by(fraction => fraction.coefficient.largest_part()) else return rest
    unit = rest[k].coefficient.largest_part()
    var sum = zero, magnitude = 0.0
    for edit fraction in rest {
      fraction.coefficient = fraction.coefficient / unit
      sum += fraction.coefficient
      magnitude += fraction.coefficient.abs()
    }

    if sum.abs() > cancellation * magnitude { return rest }
    removed = rest.remove(k)
    for edit fraction in rest {
      fraction.coefficient = fraction.coefficient * (fraction.node - removed.node)
    }
  }
}

// Most sums take about twenty sweeps. A cluster of roots far from the nodes takes a few hundred.
const max_sweeps = 5_000

// Moves an estimate of each root by Newton's method, while the other estimates repel it.
fn aberth(fractions: [Fraction]) -> List<Complex> fails NoConvergence {
  var estimates = first_estimates(fractions)
  var is_settled = List.filled(estimates.size, false)
  for _ in 0..max_sweeps {
    for k in 0..estimates.size {
      if is_settled[k] { continue }
      z = estimates[k]
      here = local(fractions, z)
      is_settled[k] = here.is_root(z)
      if is_settled[k] { continue }

      var pull = zero
      for fraction in fractions {
        if fraction.node != here.node { pull += one / (z - fraction.node) }
      }

      for other in estimates {
        if other != z { pull -= one / (z - other) }
      }

      estimates[k] = z - here.value / (here.slope + here.value * pull)
    }

    if is_settled.all(settled => settled) { return estimates }
  }

  fail NoConvergence {}
}

// Whether the value is no more than rounding the terms, or z itself, could leave at a root.
fn Local.is_root(self, z: Complex) -> Bool {
  rounding = F64.epsilon() * (4.0 * @magnitude + 2.0 * z.largest_part() * @slope.largest_part())
  rounding.is_finite() and @value.largest_part() <= rounding
}

// Starts beside each node but the first, since roots crowd where the nodes do. The directions are
// irregular, because estimates that start on the real line or in conjugate pairs would stay so.
fn first_estimates(fractions: [Fraction]) -> List<Complex> {
  var estimates = List<Complex>()
  for k in 1..fractions.size {
    node = fractions[k].node
    var gap = F64.infinity()
    for other in fractions {
      if other.node != node { gap = min(gap, node.distance_to(other.node)) }
    }

    estimates.push(node + Complex.polar(0.4 * gap, 2.4 * F64(k)))
  }

  estimates
}

// Restores the symmetry of a real sum's roots. A root is real unless another is nearer to its
// mirror image than it is itself.
fn symmetrical(estimates: [Complex]) -> List<Complex> {
  // The roots nearest to the real line go first, so that no true pair can take one as a partner.
  var rest = estimates.sorted_by(z => -z.im.abs()), found = List<Complex>()
  while rest.pop() is some(z) {
    decreases rest.size

    mirror = z.conj()
    if rest.find_min_by(other => other.distance_to(mirror)) is some(k)
        and rest[k].distance_to(mirror) < z.distance_to(mirror) {
      _ = rest.remove(k)
      found.extend([z, mirror])
    } else {
      found.push(Complex { re: z.re })
    }
  }

  found
}
