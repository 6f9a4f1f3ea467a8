// Chooses the weights for a set of support points.
//
// The Loewner matrix has a row for each other sample i, a column for each support point j, and the
// entries (fᵢ - fⱼ) / (zᵢ - zⱼ). Its product with the weights is the fit's misses, each times the
// denominator there, so the weights are the unit vector that makes that product smallest.

import ../numeric/complex { Complex, one }
import ../numeric/qr { Qr }
import ./barycentric { Barycentric }
import ./samples { Sample }

// The samples span so many orders of magnitude that the matrix doesn't fit in floats.
pub data OutOfRange {}

pub OutOfRange is Shown {
  fn text(self) -> Text {
    "the samples span too many orders of magnitude for 64-bit floats"
  }
}

// Returns the function through the support points that fits the other samples best. The samples
// have to be scaled.
pub fn solve(samples: [Sample], support: [Sample]) -> Barycentric fails OutOfRange {
  for sample in support { check_room_around(sample, samples) }
  rows = samples.filter(sample => not sample.is_among(support))

  // With too few rows, many functions pass through every sample. Each extra row picks among them by
  // lowering the denominator's degree, so that two samples give a line.
  extra_rows = max(0, support.size - 1 - rows.size)
  var qr = Qr.new(rows.size + extra_rows)
  for column in support {
    entries = rows.map(row => (row.value - column.value) / (row.point - column.point))
    qr.push(entries + powers(column.point - support[0].point, extra_rows))
  }

  weights = qr.smallest_singular_vector()
  if not weights.all(weight => weight.is_finite()) { fail OutOfRange {} }
  Barycentric { support, weights }
}

// Scaled points that are closer than this leave no room in a float for the digits of a root between
// them, or for the reciprocal of its distance.
const smallest_gap = 1e-280

fn check_room_around(sample: Sample, samples: [Sample]) fails OutOfRange {
  for other in samples {
    is_crowded = (other.point - sample.point).largest_part() < smallest_gap
    if is_crowded and other.index != sample.index { fail OutOfRange {} }
  }
}

fn powers(z: Complex, count: Size) -> List<Complex> {
  var list = List<Complex>(), power = one
  for _ in 0..count {
    list.push(power)
    power = power * z
  }

  list
}
