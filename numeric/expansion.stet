// Expands a ratio of two sums over the same nodes into a term for each of its poles.

import ./columns { divide }
import ./complex { Complex }
import ./precise_sum { PreciseSum, splitting_excess }
import ./roots {
  Fraction, NoConvergence, Reduced, are_real, estimates_of, in_order, separated, symmetrical,
}

// Returns a fraction for each finite pole, with its residue as the coefficient. The poles are in
// the order of `roots`, and have its symmetry.
pub fn expansion(above: [Fraction], below: [Fraction]) -> List<Fraction> fails NoConvergence {
  reduced = Reduced.of(below)
  rough = estimates_of(below)

  // The poles are those of these very coefficients, unless that makes some coincide.
  var bottom = exact(reduced.fractions), found = bottom.polished(rough)
  if not (found is some(settled) and are_simple(settled, below)) {
    bottom.excesses = List.filled_by(bottom.fractions.size, splitting_excess)
    found = bottom.polished(rough)
  }

  var poles = found else rough
  if are_real(below) { poles = symmetrical(poles) }
  poles = in_order(separated(poles))

  var residues = exact(above).residues(bottom, poles)
  for factor in reduced.factors { divide(edit residues, factor.coefficient.re) }
  terms = List.filled_by(poles.size, k => Fraction { node: poles[k], coefficient: residues[k] })
  if are_real(above) and are_real(below) { made_real(terms) } else { terms }
}

fn exact(fractions: [Fraction]) -> PreciseSum {
  PreciseSum { fractions, excesses: List.filled(fractions.size, 0.0) }
}

// Rounding the coefficients splits a double root by about 1e-8 of its distance from the nodes.
const least_split = 1e-10

fn are_simple(poles: [Complex], fractions: [Fraction]) -> Bool {
  poles.all(pole => {
    gap = fractions.map(fraction => (pole - fraction.node).largest_part()).min()
      else panic("a sum with a root has a node")
    poles.count(other => (pole - other).largest_part() <= least_split * gap) == 1
  })
}

// Restores the symmetry of a real function's residues, which their products keep only to rounding.
fn made_real(terms: [Fraction]) -> List<Fraction> {
  terms.map(term => {
    if term.node.im > 0.0 { return term }
    if term.node.im == 0.0 {
      return Fraction { ..term, coefficient: Complex { re: term.coefficient.re } }
    }

    image =
      terms.first_where(other => other.node == term.node.conj()) else panic("poles are paired")
    Fraction { ..term, coefficient: image.coefficient.conj() }
  })
}
