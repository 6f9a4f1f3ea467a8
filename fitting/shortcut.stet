// Cuts the search for a system's fit short, by least squares.
//
// Support points that were chosen before the poles were known can magnify rounding or noise. The
// search would hide that with more poles, or run to its last step, though it already has the poles
// it needs.

import ../numeric/roots { NoConvergence }
import ./anchoring { anchored }
import ./barycentric { Barycentric }
import ./judge { Judge }
import ./mirrored_anchoring { anchored_with_images }
import ./noise
import ./pruning { pruned_quickly }
import ./search { Search, Step, best_of, samples_per_support }
import ./spurious { without_faint_crowd }

// Returns a closer or simpler fit than the best step, if now is a time to look for one and there is
// one.
pub fn shortcut_for(search: Search) -> Step? fails NoConvergence {
  Search { samples, goal, steps, .. } = search
  count = steps[steps.size - 1].form.support.size
  if samples.size < max(noise.long, samples_per_support * count) { return none }

  // With exact samples, the error drops steeply at the system's last pole.
  best = best_of(steps)
  drop = steps.first_where(step => step.error <= 1e3 * best.error) else panic("the best is one")
  if best.error < 1e6 * goal.rounding and drop.form.support.size == count {
    return pruned_step(
      anchored_with_images(drop.form, samples),
      search,
      max(best.error, goal.floor()),
    )
  }

  // With noisy ones it stalls, and that's looked at less and less often.
  has_stalled = steps.any(step => step.form.support.size < count and step.error < 2.0 * best.error)
  is_due = count is 2 | 4 | 6 | 8 | 12 | 16 | 24 | 32
  if not (has_stalled and is_due and best.error < 100.0 * goal.allowed) { return none }
  pruned_step(without_faint_crowd(best.form, samples, best.error), search, goal.allowed)
}

// It's none unless its error is within the one that's wanted.
fn pruned_step(shape: Barycentric, search: Search, wanted: F64) -> Step? fails NoConvergence {
  Search { samples, goal, .. } = search
  curve = pruned_quickly(shape, Judge(samples, shape.support.size, goal.allowed))
  if not (curve.squares.is_finite() and curve.worst_miss() <= wanted) { return none }
  step = Step(anchored(curve, samples), samples)
  if step.error <= wanted { step } else { none }
}
