// Finds the roots of a sum of partial fractions, Σ cⱼ / (z - zⱼ), by the Aberth iteration.
//
// It works on the fractions themselves. Multiplying them out into a polynomial would lose most of
// the digits, and an eigenvalue solver would blur nodes that cluster at a singularity.

import ./complex { Complex, one, zero }

// One term of a sum, coefficient / (z - node). The nodes of one sum have to be distinct.
pub data Fraction { node: Complex, coefficient: Complex }

pub data NoConvergence {}

pub NoConvergence is Shown {
  fn text(self) -> Text { "the search for the fit's poles and zeros didn't converge" }
}

// Returns the finite roots of the sum's numerator, which is the sum times Π (z - zⱼ), sorted by
// real and then imaginary part. A sum that's zero everywhere has none. If the fractions are real,
// each root is exactly real or has an exact conjugate.
pub fn roots(fractions: [Fraction]) -> List<Complex> fails NoConvergence {
  found = estimates_of(fractions)
  in_order(if are_real(fractions) { symmetrical(found) } else { found })
}

// The same roots, in no order and with no symmetry imposed.
pub fn estimates_of(fractions: [Fraction]) -> List<Complex> fails NoConvergence {
  if fractions.all(fraction => fraction.coefficient == zero) { return [] }

  var found =
    aberth(Reduced.of(fractions).fractions.filter(fraction => fraction.coefficient != zero))

  // Every other term of the numerator vanishes at a node, so a zero coefficient makes it a root.
  for fraction in fractions {
    if fraction.coefficient == zero { found.push(fraction.node) }
  }

  found
}

pub fn are_real(fractions: [Fraction]) -> Bool {
  fractions.all(fraction => fraction.node.im == 0.0 and fraction.coefficient.im == 0.0)
}

pub fn in_order(found: [Complex]) -> List<Complex> { found.sorted_by(root => (root.re, root.im)) }

// Roots that rounded to one float would have no residues, so each repeat is moved left by a last
// bit.
pub fn separated(found: [Complex]) -> List<Complex> {
  var apart = List<Complex>()
  for root in found {
    var z = root
    while z.is_finite() and apart.has(z) { z.re -= spacing(z.largest_part()) }
    apart.push(z)
  }

  apart
}

// Returns the residues of above / below at these roots of `below`. The sums have the same nodes.
// For close poles, they only have about the right size.
pub fn rough_residues(above: [Fraction], below: [Fraction], poles: [Complex]) -> List<Complex> {
  // Far from the nodes, the slope of the whole sum would cancel down to its rounding error.
  reduced = Reduced.of(below)
  poles.map(pole => {
    top = local(above, pole)
    bottom = local(reduced.fractions, pole)
    var residue = top.value / bottom.slope
    if top.node != bottom.node {
      residue = residue * ((pole - bottom.node) / (pole - top.node))
    }

    for factor in reduced.factors { residue = residue * ((pole - factor.node) / factor.scale) }

    residue
  })
}

// The sum times (z - node), where the node is the one nearest to z. Unlike the sum, it's smooth
// there, which matters because a root can be within rounding of a node.
data Local {
  node: Complex,
  value: Complex,
  slope: Complex,
  magnitude: F64,  // The total size of the terms in `value`, which bounds its rounding error.
}

fn local(fractions: [Fraction], z: Complex) -> Local {
  nearest = fractions.min_by(fraction => (z - fraction.node).largest_part())
    else panic("there is a fraction")

  var value = nearest.coefficient, slope = zero, magnitude = value.largest_part()
  for fraction in fractions {
    if fraction.node == nearest.node { continue }
    offset = z - fraction.node
    term = fraction.coefficient * ((z - nearest.node) / offset)
    value += term
    slope += fraction.coefficient * ((nearest.node - fraction.node) / offset) / offset
    magnitude += term.largest_part()
  }

  Local { node: nearest.node, value, slope, magnitude }
}

// Coefficients whose sum is under this share of their total size are taken to cancel exactly.
const cancellation = 1e-14

// A sum with no roots at infinity. Multiplying it by each of the factors gives the original.
pub data Reduced { fractions: List<Fraction>, factors: List<Factor> }

// This stands for scale / (z - node).
pub data Factor { node: Complex, scale: F64 }

// The numerator's leading coefficient is Σ cⱼ. Where that's zero, a root has gone to infinity, and
// the sum times (z - zₖ) is the shorter sum Σ cⱼ (zⱼ - zₖ) / (z - zⱼ), with the same finite roots.
pub fn Reduced.of(fractions: [Fraction]) -> Reduced {
  var rest = copy fractions, factors = List<Factor>()
  while is_cancelling(rest) {
    decreases rest.size

    // The largest coefficient is the one that's changed least by absorbing what's left of the sum.
    k = rest.find_max_by(fraction => fraction.coefficient.largest_part()) else break
    removed = rest.remove(k)
    var unit = 0.0
    for edit fraction in rest {
      fraction.coefficient = fraction.coefficient * (fraction.node - removed.node)
      unit = max(unit, fraction.coefficient.largest_part())
    }

    for edit fraction in rest { fraction.coefficient = fraction.coefficient / unit }
    factors.push(Factor { node: removed.node, scale: unit })
  }

  Reduced { fractions: rest, factors }
}

fn is_cancelling(fractions: [Fraction]) -> Bool {
  var sum = zero, magnitude = 0.0
  for fraction in fractions {
    sum += fraction.coefficient
    magnitude += fraction.coefficient.abs()
  }

  sum.abs() < cancellation * magnitude
}

// Most estimates settle within twenty sweeps. Rounding can trap one in a cycle, or make its step
// infinite, so after this many it starts again beside another node.
const sweeps_per_start = 200
const max_starts = 25

// Moves an estimate of each root by Newton's method, while the other estimates repel it.
fn aberth(fractions: [Fraction]) -> List<Complex> fails NoConvergence {
  // There's one fewer root than nodes, and the smaller a coefficient, the nearer a root is to it.
  nodes = fractions.sorted_by(fraction => fraction.coefficient.abs()).map(fraction => fraction.node)
  var estimates = List.filled(nodes.size - 1, zero)
  var unsettled = List.filled_by(estimates.size, k => k)
  for start in 0..max_starts {
    for k in unsettled {
      estimates[k] = beside(nodes, (k + start) % nodes.size, k + start)
    }

    for _ in 0..sweeps_per_start {
      unsettled.retain(k => not advance(fractions, edit estimates, k))
      if unsettled.is_empty() { return estimates }
    }
  }

  fail NoConvergence {}
}

// Returns true if estimate k is a root, and otherwise moves it.
fn advance(fractions: [Fraction], edit estimates: [Complex], k: Size) -> Bool {
  z = estimates[k]
  here = local(fractions, z)
  if here.is_root(z) { return true }

  var pull = zero
  for fraction in fractions {
    if fraction.node != here.node { pull += one / (z - fraction.node) }
  }

  for other in estimates {
    if other != z { pull -= one / (z - other) }
  }

  next = z - here.value / (here.slope + here.value * pull)
  if next.is_finite() { estimates[k] = next }
  false
}

// Whether the value is no more than rounding the terms, or z itself, could leave at a root.
fn Local.is_root(self, z: Complex) -> Bool {
  rounding = 4.0 * spacing(@magnitude) + 2.0 * spacing(z.largest_part()) * @slope.largest_part()
  rounding.is_finite() and @value.largest_part() <= rounding
}

// About how far apart floats of this size are. They come no closer below the normal range.
fn spacing(size: F64) -> F64 { F64.epsilon() * max(size, F64.smallest_normal()) }

// Returns a starting point near a node. Each turn has its own direction, because estimates that
// start on the real line or in conjugate pairs would stay so.
fn beside(nodes: [Complex], at: Size, turn: Int) -> Complex {
  var gap = F64.infinity()
  for other in nodes {
    if other != nodes[at] { gap = min(gap, other.distance_to(nodes[at])) }
  }

  nodes[at] + Complex.polar(0.4 * gap, 2.4 * F64(turn + 1))
}

// Restores the symmetry of a real sum's roots. A root is real unless another is nearer to its
// mirror image than it is itself.
pub fn symmetrical(estimates: [Complex]) -> List<Complex> {
  // The roots nearest to the real line go first, so that no true pair can take one as a partner.
  var rest = estimates.sorted_by(z => -z.im.abs()), found = List<Complex>()
  while rest.pop() is some(z) {
    decreases rest.size

    mirror = z.conj()
    if rest.find_min_by(other => other.distance_to(mirror)) is some(k)
        and rest[k].distance_to(mirror) < z.distance_to(mirror) {
      _ = rest.remove(k)
      found.extend([z, mirror])
    } else {
      found.push(Complex { re: z.re })
    }
  }

  found
}
