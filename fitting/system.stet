// What only `fit_system` needs: its samples before the search, and its poles after it.

import ../numeric/complex { Complex }
import ../numeric/roots { NoConvergence }
import ./delays { without_delay }
import ./goal { Kind }
import ./out_of_range { OutOfRange }
import ./pairs { are_paired, paired_poles }
import ./poles { Pole }
import ./safety { Interval, flagged_in_band }
import ./samples { BadSamples, Sample, distinct_samples }
import ./solution { Solution }

// Checks a sweep, whose points are on the imaginary axis, and returns its distinct samples as they
// would have been without the delay.
pub fn undelayed_samples(points: [Complex], values: [Complex], delay: F64) -> List<Sample>
    fails BadSamples | OutOfRange {
  // Each sample leads back to the caller's, and with no delay it's unchanged.
  claim if succeeds {
    every sample in result {
      sample.index < points.size and identical(sample.point, points[sample.index])
    }
  }

  claim if succeeds and delay == 0.0 {
    every sample in result { sample.is_from(points, values) }
  }

  // No sample's phase has overflowed, even that of a repeat.
  claim if succeeds and delay != 0.0 {
    every point in points { (delay * point.im).is_finite() }
  }

  distinct = distinct_samples(points, values)
  if points.find_where(point => point.im < 0.0) is some(index) {
    fail BadSamples.negative_frequency(index)
  }

  without_delay(distinct, delay)
}

// Returns all of a system's poles, with their conjugates and their flags.
pub fn system_poles(
  solution: Solution,
  kind: Kind,
  safe: Interval?,
  frequencies: [F64],
) -> List<Pole> fails OutOfRange | NoConvergence {
  claim if succeeds {
    are_paired(result) and result.all(pole => pole.location.is_finite())
  }

  claim if succeeds and kind is :stable {
    every pole in result { pole.location.re <= 0.0 }
  }

  claim if succeeds {
    every pole in result {
      pole.is_flagged == (safe is some(band) and band.is_band_next_to(pole.location, frequencies))
    }
  }

  var upper = solution.poles()
  if kind is :stable and not upper.all(pole => pole.location.re <= 0.0) {
    panic("the search only gives a stable fit")
  }

  if safe is some(band) { upper = flagged_in_band(upper, band, frequencies) }
  poles = paired_poles(upper)

  // The poles don't add up to the fit if floats can't hold one, or can't tell two apart.
  if poles.size != solution.degree() { fail OutOfRange {} }
  poles
}
