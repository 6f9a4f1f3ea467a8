// Finds the samples that all but repeat a point, as they do when two sweeps are merged.

import sorted
import ./samples { Sample }

// A point's twins are at least this many times closer to it than any other sample is.
const closeness = 100.0

// More close samples than this, or than half of all, are a band of their own and not repeats.
const most_twins = 100

// Returns the sample's twins, which don't include itself.
pub fn twins_of(sample: Sample, samples: [Sample]) -> List<Sample> {
  var gaps = samples.map(other => gap_between(sample, other))
  last = min(samples.size / 2, most_twins + 1)
  sorted.select_nth(edit gaps, last, (a, b) => a < b)
  nearest = gaps[..=last].sorted()

  for k in reverse 1..last {
    if closeness * nearest[k] <= nearest[k + 1] {
      return samples.filter(other => 0.0 < gap_between(sample, other) <= nearest[k])
    }
  }

  []
}

fn gap_between(a: Sample, b: Sample) -> F64 { (a.point - b.point).largest_part() }
