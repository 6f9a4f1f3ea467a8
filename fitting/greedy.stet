// The AAA iteration: adopt the worst-fitted sample as a support point, and solve for new weights.

import ../numeric/complex { Complex, zero }
import ./barycentric { Barycentric }
import ./loewner { OutOfRange }
import ./samples { Sample }

pub data Step { form: Barycentric, error: F64 }

// Returns the fits with one support point, two and so on, until one is within the allowed error.
pub fn steps(samples: [Sample], allowed: F64, max_support: Int) -> List<Step> fails OutOfRange {
  require samples.size >= 1, allowed >= 0.0, max_support >= 1

  var taken = List<Step>(), support = List<Sample>(), next = farthest_from_mean(samples)
  for _ in 0..max_support {
    support.push(next)
    form = loewner.solve(samples, support)
    worst = form.worst_fitted(samples)
    taken.push(Step { form, error: worst.miss })
    if worst.miss <= allowed { break }
    next = worst.sample
  }

  taken
}

fn farthest_from_mean(samples: [Sample]) -> Sample {
  var mean = zero
  for sample in samples { mean += sample.value / F64(samples.size) }
  samples.max_by(sample => sample.value.distance_to(mean)) else panic("there is a sample")
}
