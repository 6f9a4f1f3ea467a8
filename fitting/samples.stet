// Checks the caller's samples, which everything after this takes to be finite and distinct.

import ../numeric/complex { Complex }

// The index is the sample's position in the caller's lists. The scaled copies that the search works
// on are numbered by their position among the distinct samples instead.
pub data Sample { index: Size, point: Complex, value: Complex }

pub fn Sample.is_among(self, others: [Sample]) -> Bool {
  others.any(other => other.index == @index)
}

// Whether it could join the others as a support point. The indexes don't settle that, because
// scaling can round two tiny points to the same float.
pub fn Sample.is_apart_from(self, others: [Sample]) -> Bool {
  others.all(other => other.index != @index and other.point != @point)
}

pub fn Sample.image(self) -> Sample {
  Sample { index: @index, point: @point.conj(), value: @value.conj() }
}

// No real function passes through a sample at a real point, unless its value is real too.
pub fn Sample.can_be_mirrored(self) -> Bool { @point.im != 0.0 or @value.im == 0.0 }

// The samples have to be in the caller's order, and include this one.
pub fn Sample.position_in(self, samples: [Sample]) -> Size {
  samples.partition_point(other => other.index < @index)
}

pub spec fn Sample.is_from(self, points: [Complex], values: [Complex]) -> Bool {
  @index < points.size
    and @index < values.size
    and identical(@point, points[@index])
    and identical(@value, values[@index])
}

// No two of the samples have the same index or the same point.
pub spec fn are_distinct(samples: [Sample]) -> Bool {
  every i in 0..samples.size {
    every j in 0..samples.size {
      i == j or (samples[i].index != samples[j].index and samples[i].point != samples[j].point)
    }
  }
}

// There's a value for each point, all are finite, and no point is given two values.
pub spec fn are_valid(points: [Complex], values: [Complex]) -> Bool {
  points.size == values.size
    and points.size >= 1
    and every i in 0..points.size { points[i].is_finite() and values[i].is_finite() }
    and every i in 0..points.size {
      every j in 0..points.size { points[i] != points[j] or values[i] == values[j] }
    }
}

pub type BadSamples =
  | empty
  | sizes_differ(Size, Size)
  | not_finite(Size)
  | conflict(Size, Size)
  | negative_frequency(Size)

pub BadSamples is Shown {
  fn text(self) -> Text {
    match self {
      :empty => "there are no samples"
      :sizes_differ(points, values) => "there are {points} points but {values} values"
      :not_finite(index) => "sample {index} has an infinity or a NaN"
      :conflict(first, second) => "samples {first} and {second} give one point different values"
      :negative_frequency(index) => "sample {index} has a negative frequency"
    }
  }
}

// Returns the samples in the caller's order, without those that repeat an earlier one.
pub fn distinct_samples(points: [Complex], values: [Complex]) -> List<Sample> fails BadSamples {
  claim succeeds == are_valid(points, values)
  claim never (fails BadSamples(:negative_frequency(_)))
  claim if succeeds { are_distinct(result) }
  claim if succeeds {
    every sample in result { sample.is_from(points, values) }
  }

  // No sample is lost.
  claim if succeeds {
    every i in 0..points.size {
      any sample in result { sample.point == points[i] and sample.value == values[i] }
    }
  }

  if points.size != values.size { fail :sizes_differ(points.size, values.size) }
  if points.is_empty() { fail :empty }

  var samples = List<Sample>(), first_at = Map<(u64, u64), Size>()
  for index, point in points {
    invariant are_distinct(samples)
    invariant every sample in samples { sample.index < index and sample.is_from(points, values) }

    // The map leads from each point so far, and from no other, to a sample with its value.
    invariant every key, at in first_at { at < index and key_of(points[at]) == key }
    invariant every i in 0..index {
      first_at.get(key_of(points[i])) is some(at) and values[at] == values[i]
    }

    invariant every i in 0..index {
      any sample in samples { sample.point == points[i] and sample.value == values[i] }
    }

    value = values[index]
    if not (point.is_finite() and value.is_finite()) { fail :not_finite(index) }

    // The map goes by bits, which tell finite points apart just as `==` does.
    prove every i in 0..index { (key_of(points[i]) == key_of(point)) == (points[i] == point) } by {
      // That holds part by part, once -0 has been turned into 0.
      keys_tell_points_apart(points[i], point)
    }

    first = copy first_at.get_or_insert(key_of(point), index)
    if first == index {
      samples.push(Sample { index, point, value })
    } else if values[first] != value {
      fail :conflict(first, index)
    }
  }

  samples
}

// Adding 0 turns -0 into 0, which is the same point with other bits.
fn key_of(point: Complex) -> (u64, u64) { ((point.re + 0.0).bits(), (point.im + 0.0).bits()) }

proof fn keys_tell_points_apart(a: Complex, b: Complex) {
  claim if a.is_finite() and b.is_finite() { (key_of(a) == key_of(b)) == (a == b) }

  bits_tell_floats_apart(a.re, b.re)
  bits_tell_floats_apart(a.im, b.im)
}

proof fn bits_tell_floats_apart(a: F64, b: F64) {
  claim if a.is_finite() and b.is_finite() { ((a + 0.0).bits() == (b + 0.0).bits()) == (a == b) }
}

pub fn largest_magnitude(samples: [Sample]) -> F64 {
  var largest = 0.0
  for sample in samples { largest = max(largest, sample.value.abs()) }
  largest
}

pub fn are_real(samples: [Sample]) -> Bool {
  samples.all(sample => sample.point.im == 0.0 and sample.value.im == 0.0)
}

// Counts the points and their mirror images. A real point is its own image.
pub fn count_with_images(samples: [Sample]) -> Int {
  samples.size + samples.count(sample => sample.point.im != 0.0)
}
