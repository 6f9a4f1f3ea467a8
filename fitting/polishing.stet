// Cuts the search for a system's fit short, by least squares.
//
// Support points that were chosen before the poles were known can magnify rounding or noise. The
// search would hide that with more poles, or run to its last step, though it already has the poles
// it needs.

import ../numeric/roots { NoConvergence }
import ./anchoring { anchored }
import ./cleanup { samples_per_support }
import ./goal { Goal }
import ./greedy { Step }
import ./noise { Gauge }
import ./poles { poles_of }
import ./refine { Refiner }
import ./reshape { without_poles }
import ./samples { Sample }
import ./spurious { faint_crowd }

// Returns a better fit than any step so far, if now is a time to look for one and there is one.
pub fn shortcut(steps: [Step], samples: [Sample], goal: Goal) -> Step? fails NoConvergence {
  count = steps[steps.size - 1].form.support.size
  if samples.size < max(noise.long, samples_per_support * count) { return none }

  // The error drops steeply at a system's last pole. Stalls are looked at less and less often.
  best = greedy.best(steps)
  earlier = steps.filter(step => step.form.support.size < count)
  is_all_but_exact =
    best.error < 1e6 * goal.rounding and earlier.all(step => step.error > 1e3 * best.error)
  has_stalled = count is 2 | 4 | 6 | 8 | 12 | 16 | 24 | 32
    and earlier.any(step => step.error < 2.0 * best.error)
  if not (is_all_but_exact or (has_stalled and best.error < 100.0 * goal.allowed)) { return none }

  var shape = without_poles(best.form, faint_crowd(poles_of(best.form), samples, best.error))
  if is_all_but_exact { shape = anchored(shape, samples) }
  gauge = Gauge(samples, shape.support.size)
  curve =
    Refiner { samples, gauge, allowed: goal.allowed, most_support: count }.pruned_quickly(shape)
  wanted = if is_all_but_exact { best.error } else { goal.allowed }
  if not (curve.squares.is_finite() and (is_all_but_exact or curve.worst_miss() < wanted)) {
    return none
  }

  step = Step(curve.anchored(samples), samples)
  if step.error < wanted { step } else { none }
}
