// Picks a share of very many samples, so that least squares needn't work through them all.

import math
import ../numeric/roots { NoConvergence }
import ./barycentric { Barycentric }
import ./poles { poles_of }
import ./samples { Sample }

// This many samples are plenty to place poles and judge them.
const plenty = 2000

// Returns plenty of evenly spread samples, the support points, and for each pole up to a hundred of
// those that feel it most, so that no narrow peak is skipped. It's none if that would save little.
pub fn thinned(samples: [Sample], shape: Barycentric) -> List<Sample>? fails NoConvergence {
  count = max(plenty, 20 * shape.support.size)
  if samples.size <= 2 * count { return none }

  var shares = List.filled(samples.size, F64(count) / F64(samples.size))
  for pole in poles_of(shape) {
    pulls = samples.map(sample => 1.0 / (sample.point - pole.location).abs_squared())
    per_pull = 100.0 / math.sum(pulls)
    for i, pull in pulls { shares[i] += pull * per_pull }
  }

  for node in shape.support { shares[node.position_in(samples)] = 1.0 }

  var kept = List<Sample>(), due = 0.0
  for i, sample in samples {
    due += if shares[i] < 1.0 { shares[i] } else { 1.0 }
    if due >= 1.0 {
      kept.push(sample)
      due -= 1.0
    }
  }

  kept
}
