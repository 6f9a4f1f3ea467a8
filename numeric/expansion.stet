// Expands a ratio of two sums over the same nodes into a term for each of its poles.
//
// Every expansion starts from the estimates of roots.stet, and a rough one stops there. The others
// go on to polish the poles and find the residues with a PreciseSum. They differ in three ways,
// because a plain ratio is expanded once, when its fit is finished, while a real one's poles are
// also found at each move of the search, and have to come out the same every time:
// - Splitting. A plain ratio is polished as it is, and again with its multiple poles split only if
//   it turns out to have some. A real sum is always split, so that one pass does, and its roots,
//   residues and leading coefficient are all those of one sum, whichever call asks for them.
// - Pairing. A plain ratio lists every pole, so if it happens to be real, the symmetry of its poles
//   and residues has to be restored. A real one lists one pole of each pair.
// - Poles at infinity. A plain fit may have them, so they're divided out before polishing. A
//   finished system has none, so a real ratio that still has one makes do with rough terms.

import ./columns { divide }
import ./complex { Complex }
import ./precise_sum { PreciseSum }
import ./real_sum { RealSum }
import ./roots {
  Fraction, NoConvergence, Reduced, are_real, estimates_of, in_order, roots, rough_residues,
  separated, symmetrical,
}

// This stands for residue / (z - pole).
pub data PoleTerm { pole: Complex, residue: Complex }

fn terms_of(poles: [Complex], residues: [Complex]) -> List<PoleTerm> {
  List.filled_by(poles.size, k => PoleTerm { pole: poles[k], residue: residues[k] })
}

// Returns a term for each finite pole, in the order of `roots`. It's quick, but the terms of close
// poles only have about the right size.
pub fn rough_expansion(above: [Fraction], below: [Fraction]) -> List<PoleTerm> fails NoConvergence {
  poles = roots(below)
  terms_of(poles, rough_residues(above, below, poles))
}

// Returns a term for each finite pole on or above the real line.
pub fn real_expansion(above: RealSum, below: RealSum) -> List<PoleTerm> fails NoConvergence {
  poles = below.roots()
  terms_of(poles, above.residues(below, poles))
}

// Returns terms that add up to the ratio, however close the poles are. Those are in the order of
// `roots`, and have its symmetry.
pub fn precise_expansion(above: [Fraction], below: [Fraction]) -> List<PoleTerm>
    fails NoConvergence {
  reduced = Reduced.of(below)
  rough = estimates_of(below)

  // The poles are those of these very coefficients, unless that makes some coincide.
  var bottom = PreciseSum.exact(reduced.fractions), found = bottom.polished(rough)
  if not (found is some(settled) and are_simple(settled, below)) {
    bottom = PreciseSum.split(reduced.fractions.map(fraction => [fraction].list()))
    found = bottom.polished(rough)
  }

  var poles = found else rough
  if are_real(below) { poles = symmetrical(poles) }
  poles = in_order(separated(poles))

  var residues = PreciseSum.exact(above).residues(bottom, poles)
  for factor in reduced.factors { divide(edit residues, factor.scale) }
  terms = terms_of(poles, residues)
  if are_real(above) and are_real(below) { made_real(terms) } else { terms }
}

// Rounding the coefficients splits a double root by about 1e-8 of its distance from the nodes.
const least_split = 1e-10

fn are_simple(poles: [Complex], fractions: [Fraction]) -> Bool {
  poles.all(pole => {
    gap = fractions.map(fraction => (pole - fraction.node).largest_part()).min()
      else panic("a sum with a root has a node")
    poles.count(other => (pole - other).largest_part() <= least_split * gap) == 1
  })
}

// Restores the symmetry of a real function's residues, which their products keep only to rounding.
fn made_real(terms: [PoleTerm]) -> List<PoleTerm> {
  terms.map(term => {
    if term.pole.im > 0.0 { return term }
    if term.pole.im == 0.0 {
      return PoleTerm { ..term, residue: Complex { re: term.residue.re } }
    }

    image =
      terms.first_where(other => other.pole == term.pole.conj()) else panic("poles are paired")
    PoleTerm { ..term, residue: image.residue.conj() }
  })
}
