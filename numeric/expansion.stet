// Expands a ratio of two sums over the same nodes into a term for each of its poles.

import ./columns { divide }
import ./complex { Complex }
import ./precise_sum { PreciseSum, splitting_excess }
import ./roots {
  Fraction, NoConvergence, Reduced, are_real, estimates_of, in_order, separated, symmetrical,
}

// This stands for residue / (z - pole).
pub data PoleTerm { pole: Complex, residue: Complex }

fn terms_of(poles: [Complex], residues: [Complex]) -> List<PoleTerm> {
  List.filled_by(poles.size, k => PoleTerm { pole: poles[k], residue: residues[k] })
}

// Returns a term for each finite pole. The poles are in the order of `roots`, and have its
// symmetry.
pub fn expansion(above: [Fraction], below: [Fraction]) -> List<PoleTerm> fails NoConvergence {
  reduced = Reduced.of(below)
  rough = estimates_of(below)

  // The poles are those of these very coefficients, unless that makes some coincide.
  var bottom = exact(reduced.fractions), found = bottom.polished(rough)
  if not (found is some(settled) and are_simple(settled, below)) {
    bottom.excesses = List.filled_by(bottom.fractions.size, splitting_excess)
    found = bottom.polished(rough)
  }

  var poles = found else rough
  if are_real(below) { poles = symmetrical(poles) }
  poles = in_order(separated(poles))

  var residues = exact(above).residues(bottom, poles)
  for factor in reduced.factors { divide(edit residues, factor.scale) }
  terms = terms_of(poles, residues)
  if are_real(above) and are_real(below) { made_real(terms) } else { terms }
}

fn exact(fractions: [Fraction]) -> PreciseSum {
  PreciseSum { fractions, excesses: List.filled(fractions.size, 0.0) }
}

// Rounding the coefficients splits a double root by about 1e-8 of its distance from the nodes.
const least_split = 1e-10

fn are_simple(poles: [Complex], fractions: [Fraction]) -> Bool {
  poles.all(pole => {
    gap = fractions.map(fraction => (pole - fraction.node).largest_part()).min()
      else panic("a sum with a root has a node")
    poles.count(other => (pole - other).largest_part() <= least_split * gap) == 1
  })
}

// Restores the symmetry of a real function's residues, which their products keep only to rounding.
fn made_real(terms: [PoleTerm]) -> List<PoleTerm> {
  terms.map(term => {
    if term.pole.im > 0.0 { return term }
    if term.pole.im == 0.0 {
      return PoleTerm { ..term, residue: Complex { re: term.residue.re } }
    }

    image =
      terms.first_where(other => other.pole == term.pole.conj()) else panic("poles are paired")
    PoleTerm { ..term, residue: image.residue.conj() }
  })
}
