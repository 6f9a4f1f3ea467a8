// Sets apart the samples that dwarf the rest, as one does that lands on a pole or is an overload.
//
// Some samples are huge if they're at most a tenth of all, each one's magnitude is over a million
// times that of every other, and the others aren't all zero.

import sorted
import ./samples { Sample, largest_magnitude }
import ./scale { Scale }

const ratio = 1e6

// Scaled samples. The scale is that of the ordinary ones, so that they're fitted as they would be
// alone. So a huge one's value may be infinite, and if its point overflows, it's in neither list.
pub data Split { scale: Scale, ordinary: List<Sample>, huge: List<Sample> }

// Takes every sample to be ordinary.
pub fn Split.whole(samples: [Sample]) -> Split {
  scale = Scale.of(samples)
  Split { scale, ordinary: scale.apply(samples), huge: [] }
}

pub fn Split.of(samples: [Sample]) -> Split {
  sizes = samples.map(sample => sample.value.abs())
  var limit = largest_ordinary(sizes) else return Split.whole(samples)

  // Once they're alone, the remaining samples may have huge ones of their own.
  while largest_ordinary(sizes.filter(size => size <= limit)) is some(lower) { limit = lower }

  scale = Scale.of(samples.filter(sample => sample.value.abs() <= limit))
  scaled = scale.apply(samples).filter(sample => sample.point.is_finite())

  Split {
    scale,
    ordinary: scaled.filter(sample => not is_huge(sample)),
    huge: scaled.filter(is_huge),
  }
}

// No real fit can take up the imaginary part of a value at 0. If that alone misses the tolerance,
// the search would chase it in vain. So it's cut to a trace, which still bars the sample from the
// support.
pub fn Split.ease_zero(edit self, originals: [Sample], tolerance: F64) {
  index = originals.find_where(sample => not sample.can_be_mirrored()) else return
  allowed = tolerance * largest_magnitude(@ordinary)
  for edit sample in @ordinary {
    if sample.index == index and not 0.0 < sample.value.im.abs() <= allowed {
      sample.value.im = F64.smallest_normal()
    }
  }

  @huge.retain(sample => sample.index != index)
}

// The sample has to come from a Split, whose scale leaves each part of an ordinary value under 1.
pub fn is_huge(scaled: Sample) -> Bool { scaled.value.largest_part() > 1.0 }

// Returns the largest magnitude outside the largest set of huge ones, or none if there's no such
// set.
fn largest_ordinary(sizes: [F64]) -> F64? {
  require sizes.size >= 1

  most = sizes.size / 10
  var order = copy sizes
  sorted.select_nth(edit order, most, (a, b) => a > b)
  top = order[..=most].sorted()
  for k in 0..most {
    if top[k] > 0.0 and top[k + 1] > ratio * top[k] { return top[k] }
  }

  none
}
