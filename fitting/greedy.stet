// The AAA iteration: adopt the worst-fitted sample as a support point, and solve for new weights.

import ../numeric/complex { Complex, zero }
import ./barycentric { Barycentric }
import ./loewner { OutOfRange }
import ./samples { Sample, largest_magnitude }

pub data Goal {
  allowed: F64,  // The error that the tolerance allows.
  largest: F64,  // The magnitude of the largest value.
} where allowed >= 0.0

pub fn Goal.new(samples: [Sample], tolerance: F64) -> Goal {
  require tolerance >= 0.0

  largest = largest_magnitude(samples)
  Goal { allowed: tolerance * largest, largest }
}

// An error this small may be all rounding, so more support points are unlikely to mend it.
pub fn Goal.rounding(self) -> F64 { 1e-14 * @largest }

pub data Step { form: Barycentric, error: F64 }

// Returns the fits with one support point, two and so on, until one is within the allowed error.
pub fn steps(samples: [Sample], goal: Goal, max_support: Int) -> List<Step> fails OutOfRange {
  require samples.size >= 1, max_support >= 1

  var taken = List<Step>(), support = List<Sample>(), next = farthest_from_mean(samples)
  for _ in 0..max_support {
    support.push(next)
    form = loewner.solve(samples, support)
    worst = form.worst_fitted(samples)
    taken.push(Step { form, error: worst.miss })
    if worst.miss <= goal.allowed { break }

    // Going on from here would end in a polynomial through every sample, which swings between them.
    if can_match_anything(form, samples) and worst.miss <= goal.rounding() { break }
    next = worst.sample
  }

  taken
}

// With m support points a fit has 2m - 1 free parameters.
fn can_match_anything(form: Barycentric, samples: [Sample]) -> Bool {
  2 * form.support.size - 1 >= samples.size
}

pub fn best(steps: [Step]) -> read Step {
  steps.min_by(step => step.error) else panic("there is a first step")
}

fn farthest_from_mean(samples: [Sample]) -> Sample {
  var mean = zero
  for sample in samples { mean += sample.value / F64(samples.size) }
  samples.max_by(sample => sample.value.distance_to(mean)) else panic("there is a sample")
}
