// The sizes of error that the search and the cleanup go by, in the units of the values.

import ./samples { Sample, largest_magnitude }

pub data Goal {
  allowed: F64,        // What the tolerance allows.
  rounding: F64,       // An error this small may be all rounding, which more support can't mend.
  loudest_noise: F64,  // A fit that's further off than this is missing signal, and not just noise.
  negligible: F64,     // A pole that moves a sample this little isn't felt there.
}

pub fn Goal.new(samples: [Sample], tolerance: F64) -> Goal {
  largest = largest_magnitude(samples)

  // A sample that's next to a true pole dwarfs the rest, so `negligible` goes by the median. If it
  // went by the largest, that pole would seem to be felt nowhere else.
  magnitudes = samples.map(sample => sample.value.abs()).sorted()
  typical = max(magnitudes[magnitudes.size / 2], F64.epsilon() * largest)
  Goal {
    allowed: tolerance * largest,
    rounding: 1e-14 * largest,
    loudest_noise: 0.01 * largest,
    negligible: max(tolerance, 1e-13) * typical,
  }
}
