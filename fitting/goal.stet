// The kind of function to find, and the sizes of error that the search and the cleanup go by, in
// the units of the values.

import ./samples { Sample, largest_magnitude }

// What's fitted: any function, a real system, or a real and stable one.
pub table Kind | is_mirrored: Bool {
  plain        | false
  real         | true
  stable       | true
}

pub data Goal {
  kind: Kind,
  allowed: F64,         // What the tolerance allows.
  rounding: F64,        // An error this small may be all rounding, which more support can't mend.
  quietest_noise: F64,  // Samples with less noise than this count as exact.
  loudest_noise: F64,   // A fit that's further off than this is missing signal, and not just noise.
  tall: F64,            // A peak this high is a plain part of the values, whatever their baseline.
  negligible: F64,      // A pole that moves a sample by this share of a high value isn't felt.
}

pub fn Goal.new(samples: [Sample], tolerance: F64, kind: Kind) -> Goal {
  largest = largest_magnitude(samples)

  // A sample that's next to a true pole dwarfs the rest, so noise is judged by the largest value
  // after the top few.
  magnitudes = samples.map(sample => sample.value.abs()).sorted()
  high = magnitudes[max(magnitudes.size - 4, 0)]
  range = samples.map(sample => sample.value.distance_to(samples[0].value)).max()
    else panic("there is a sample")

  Goal {
    kind,
    allowed: tolerance * largest,
    rounding: 1e-14 * largest,
    quietest_noise: 1e-13 * largest,
    loudest_noise: 0.01 * high,
    tall: 0.05 * range,
    negligible: max(tolerance, 1e-13),
  }
}

// Where the tolerance is out of reach, poles aren't added to get below this error. A system's
// support point may serve two real poles that are decades apart, which takes about a digit more.
pub fn Goal.floor(self) -> F64 {
  if @kind.is_mirrored { 10.0 * @rounding } else { @rounding }
}
