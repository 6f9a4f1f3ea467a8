// Removes a curve's poles until it has just those that stand out from the noise.

import ../numeric/complex { Complex }
import ../numeric/roots { NoConvergence }
import ./barycentric { Barycentric }
import ./curve { Curve }
import ./judge { Judge }
import ./restraint { Restraint, Unrestrained }
import ./samples { are_real }
import ./settling { Settled, settled_under }
import ./thinning { thinned }

// Returns the curve with its poles settled, and without those that aren't needed.
pub fn pruned(take start: Curve, judge: Judge) -> Curve fails NoConvergence {
  var restraint = Unrestrained {}
  pruned_under(edit restraint, start, judge)
}

fn pruned_under(edit restraint: any Restraint, take start: Curve, judge: Judge) -> Curve
    fails NoConvergence {
  // Points that span hundreds of orders of magnitude overflow a curve, which is then of no use.
  if not start.squares.is_finite() { return start }

  var best = settled_under(edit restraint, start, judge)
  while with_fewer_poles(edit restraint, best, judge) is some(next) { best = next }
  take best.curve
}

// Prunes a curve of this shape. With very many samples, it does that on a share of them.
pub fn pruned_quickly(shape: Barycentric, judge: Judge) -> Curve fails NoConvergence {
  var restraint = Unrestrained {}
  pruned_quickly_under(edit restraint, shape, judge)
}

pub fn pruned_quickly_under(
  edit restraint: any Restraint,
  shape: Barycentric,
  judge: Judge,
) -> Curve fails NoConvergence {
  samples = judge.samples
  few = thinned(samples, shape)
    else return pruned_under(edit restraint, Curve(samples, shape), judge)
  judge_of_few = Judge(few, shape.support.size, judge.allowed)
  Curve(samples, pruned_under(edit restraint, Curve(few, shape), judge_of_few).form)
}

// Returns a curve with fewer poles that's as good, if there is one. It tries the two cheapest
// removals, unless the tangent shows that they're hopeless. Any true pole can seem cheap when
// there's a spare one to take its place, so it also tries all that cost no more than luck.
fn with_fewer_poles(edit restraint: any Restraint, best: Settled, judge: Judge) -> Settled?
    fails NoConvergence {
  hopeless = judge.decisive_gain(best.curve)
  priced = removals(best.tangent.poles(), are_real(judge.samples), best.curve.form.is_mirrored)
    .map(poles => (best.tangent.cost(poles), poles))
    .filter(((cost, _)) => cost <= hopeless)
    .sorted_by(((cost, _)) => cost)

  for rank, (cost, poles) in priced {
    if (rank >= 2 and cost > judge.luck(best.curve)) or restraint.is_spent() { break }
    shape = restraint.admitted(best.tangent.without(poles)) else continue
    trial = settled_under(edit restraint, Curve(judge.samples, shape), judge)
    if not judge.is_needed(best.curve, trial.curve) { return trial }
  }

  none
}

// A real function can lose a conjugate pair, or have it merge into one real pole, but can't lose
// half of it.
fn removals(poles: [Complex], is_real: Bool, is_mirrored: Bool) -> List<List<Complex>> {
  var found = List<List<Complex>>()
  for pole in poles {
    if not (is_real or is_mirrored) or pole.im == 0.0 {
      found.push([pole])
    } else if pole.im > 0.0 {
      found.push(if is_mirrored { [pole] } else { [pole, pole.conj()] })
      found.push([Complex { re: pole.re }])
    }
  }

  found
}
