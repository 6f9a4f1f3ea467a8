// The sizes of error that the search and the cleanup go by, in the units of the values.

import ./samples { Sample, largest_magnitude }

pub data Goal {
  allowed: F64,         // What the tolerance allows.
  rounding: F64,        // An error this small may be all rounding, which more support can't mend.
  quietest_noise: F64,  // Samples with less noise than this count as exact.
  loudest_noise: F64,   // A fit that's further off than this is missing signal, and not just noise.
  negligible: F64,      // A pole that moves a sample this little isn't felt there.
}

pub fn Goal.new(samples: [Sample], tolerance: F64) -> Goal {
  largest = largest_magnitude(samples)

  // A sample that's next to a true pole dwarfs the rest, and would make every pole seem weak. So
  // poles are judged by the median, or by the largest value after the top few.
  magnitudes = samples.map(sample => sample.value.abs()).sorted()
  typical = max(magnitudes[magnitudes.size / 2], F64.epsilon() * largest)
  high = magnitudes[max(magnitudes.size - 4, 0)]
  Goal {
    allowed: tolerance * largest,
    rounding: 1e-14 * largest,
    quietest_noise: 1e-13 * largest,
    loudest_noise: 0.01 * high,
    negligible: max(tolerance, 1e-13) * typical,
  }
}
