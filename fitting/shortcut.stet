// Cuts the search for a system's fit short, by least squares.
//
// Support points that were chosen before the poles were known can magnify rounding or noise. The
// search would hide that with more poles, or run to its last step, though it already has the poles
// it needs.

import ../numeric/roots { NoConvergence }
import ./anchoring { anchored }
import ./barycentric { Barycentric }
import ./judge { Judge }
import ./mirrored_anchoring { anchored_with_images }
import ./noise { fewest_to_gauge }
import ./pruning { pruned_quickly }
import ./search { Search, Step, best_of, samples_per_support }
import ./spurious { without_faint_crowd }

// A step that lacks a pole of exact samples is off by many more digits than one that has them all,
// while spare poles only win back a digit or two. So a step within three digits of the best has
// them.
const steep_drop = 1e3

// Badly placed support points are taken to magnify rounding by up to this much, to 1e-8 of the
// largest value, which is half of a float's digits. A larger error is taken for noise or a missing
// pole.
const most_magnification = 1e6

// The search has stalled if its last support point didn't cut the error by this factor.
const least_progress = 2.0

// Least squares only wins back what the support points added to the noise. If the error is this
// many times what's allowed, that's unlikely to be enough.
const most_excess = 100.0

// The numbers of support points at which a stalled search is looked at. A look costs more than a
// step, and more with each pole. So the gaps widen, and a search that gets past the last runs to
// its end.
const looks: List<Int> = [2, 4, 6, 8, 12, 16, 24, 32]

// Returns a closer or simpler fit than the best step, if now is a time to look for one and there is
// one.
pub fn shortcut_for(search: Search) -> Step? fails NoConvergence {
  Search { samples, goal, steps, .. } = search
  count = steps[steps.size - 1].form.support.size
  if samples.size < max(fewest_to_gauge, samples_per_support * count) { return none }

  // With exact samples, the error drops steeply at the system's last pole.
  best = best_of(steps)
  drop =
    steps.first_where(step => step.error <= steep_drop * best.error) else panic("the best is one")
  if best.error < most_magnification * goal.rounding and drop.form.support.size == count {
    shape = anchored_with_images(drop.form, samples)
    return pruned_step(shape, search, max(best.error, goal.floor()))
  }

  // With noisy ones it stalls.
  has_stalled =
    steps.any(step => step.form.support.size < count and step.error < least_progress * best.error)
  is_in_reach = best.error < most_excess * goal.allowed
  if not (has_stalled and is_in_reach and looks.has(count)) { return none }
  pruned_step(without_faint_crowd(best.form, samples, best.error), search, goal.allowed)
}

// It's none unless its error is within the one that's wanted.
fn pruned_step(shape: Barycentric, search: Search, wanted: F64) -> Step? fails NoConvergence {
  Search { samples, goal, .. } = search
  curve = pruned_quickly(shape, Judge(samples, shape.support.size, goal.allowed))
  if not (curve.squares.is_finite() and curve.worst_miss() <= wanted) { return none }
  step = Step(anchored(curve, samples), samples)
  if step.error <= wanted { step } else { none }
}
