// The AAA iteration: adopt the worst-fitted sample as a support point, and solve for new weights.

import ../numeric/complex { Complex, zero }
import ../numeric/roots { NoConvergence }
import ./barycentric { Barycentric }
import ./goal { Goal }
import ./loewner { Loewner, OutOfRange }
import ./samples { Sample }
import ./spurious { outliers }

pub data Step { form: Barycentric, error: F64 }

// Returns the fits with one support point, two and so on, until one is within the allowed error.
pub fn steps(samples: [Sample], goal: Goal, max_support: Int) -> List<Step>
    fails OutOfRange | NoConvergence {
  require samples.size >= 1, max_support >= 1

  var taken = List<Step>(), matrix = Loewner(samples), next = farthest_from_mean(samples)
  for _ in 0..max_support {
    matrix.adopt(next)
    form = matrix.solve()
    worst = form.worst_fitted(samples)
    step = Step { form, error: worst?.miss else 0.0 }
    if not is_degenerate(form, samples, goal) {
      taken.push(step)
      is_saturated = can_match_anything(form, samples)

      // Chasing rounding would end in a polynomial through every sample, which swings between them.
      if step.error <= goal.allowed or (is_saturated and step.error <= goal.rounding) { break }
    }

    next = worst?.sample else break
  }

  taken
}

// Some samples, such as three on a parabola, have no interpolant of the usual degree, and so one of
// them looks like an outlier. More support points mend that.
pub fn is_degenerate(form: Barycentric, samples: [Sample], goal: Goal) -> Bool fails NoConvergence {
  can_match_anything(form, samples) and not outliers(form, samples, goal).is_empty()
}

// With m support points a fit has 2m - 1 free parameters.
fn can_match_anything(form: Barycentric, samples: [Sample]) -> Bool {
  2 * form.support.size - 1 >= samples.size
}

pub fn best(steps: [Step]) -> read Step {
  steps.min_by(step => step.error) else panic("there is a first step")
}

fn farthest_from_mean(samples: [Sample]) -> Sample {
  var mean = zero
  for sample in samples { mean += sample.value / F64(samples.size) }
  samples.max_by(sample => sample.value.distance_to(mean)) else panic("there is a sample")
}
