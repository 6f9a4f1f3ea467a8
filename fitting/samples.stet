// Checks the caller's samples, which everything after this takes to be finite and distinct.

import ../numeric/complex { Complex }

// The index is the sample's position in the caller's lists.
pub data Sample { index: Size, point: Complex, value: Complex }

pub fn Sample.is_among(self, others: [Sample]) -> Bool {
  others.any(other => other.index == @index)
}

// The samples have to be in the caller's order, and include this one.
pub fn Sample.position_in(self, samples: [Sample]) -> Size {
  samples.partition_point(other => other.index < @index)
}

pub spec fn Sample.is_from(self, points: [Complex], values: [Complex]) -> Bool {
  @index < points.size
    and @index < values.size
    and identical(@point, points[@index])
    and identical(@value, values[@index])
}

pub type BadSamples = empty | sizes_differ(Size, Size) | not_finite(Size) | conflict(Size, Size)

pub BadSamples is Shown {
  fn text(self) -> Text {
    match self {
      :empty => "there are no samples"
      :sizes_differ(points, values) => "there are {points} points but {values} values"
      :not_finite(index) => "sample {index} has an infinity or a NaN"
      :conflict(first, second) => "samples {first} and {second} give one point different values"
    }
  }
}

// Returns the samples in the caller's order, without those that repeat an earlier one.
pub fn distinct_samples(points: [Complex], values: [Complex]) -> List<Sample> fails BadSamples {
  if points.size != values.size { fail :sizes_differ(points.size, values.size) }
  if points.is_empty() { fail :empty }

  var samples = List<Sample>(), first_at = Map<(u64, u64), Size>()
  for index, point in points {
    value = values[index]
    if not (point.is_finite() and value.is_finite()) { fail :not_finite(index) }

    first = copy first_at.get_or_insert(key_of(point), index)
    if first == index {
      samples.push(Sample { index, point, value })
    } else if values[first] != value {
      fail :conflict(first, index)
    }
  }

  samples
}

// Adding 0 turns -0 into 0, which is the same point with other bits.
fn key_of(point: Complex) -> (u64, u64) { ((point.re + 0.0).bits(), (point.im + 0.0).bits()) }

pub fn largest_magnitude(samples: [Sample]) -> F64 {
  var largest = 0.0
  for sample in samples { largest = max(largest, sample.value.abs()) }
  largest
}

pub fn are_real(samples: [Sample]) -> Bool {
  samples.all(sample => sample.point.im == 0.0 and sample.value.im == 0.0)
}
