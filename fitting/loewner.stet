// Chooses the weights for a set of support points.
//
// The Loewner matrix has a row for each other sample i, a column for each support point j, and the
// entries (fᵢ - fⱼ) / (zᵢ - zⱼ). Its product with the weights is the fit's misses, each times the
// denominator there, so the weights are the unit vector that makes that product smallest.

import ../numeric/complex { Complex, one }
import ../numeric/qr { Qr }
import ./barycentric { Barycentric }
import ./samples { Sample }

// The samples span so many orders of magnitude that the matrix doesn't fit in floats.
pub data OutOfRange {}

pub OutOfRange is Shown {
  fn text(self) -> Text {
    "the samples span too many orders of magnitude for 64-bit floats"
  }
}

// The powers of two that bring the points and the values near 1. They don't change the weights.
type Scale { point_exponent: Int, value_exponent: Int }

fn Scale.of(samples: [Sample]) -> Scale {
  var point = 0.0, value = 0.0
  for sample in samples {
    point = max(point, sample.point.largest_part())
    value = max(value, sample.value.largest_part())
  }

  Scale { point_exponent: -point.frexp().1, value_exponent: -value.frexp().1 }
}

fn Scale.apply(self, sample: Sample) -> Sample {
  point = sample.point.ldexp(@point_exponent)
  Sample { ..sample, point, value: sample.value.ldexp(@value_exponent) }
}

// Returns the function through the support points that fits the other samples best.
pub fn solve(samples: [Sample], take support: List<Sample>) -> Barycentric fails OutOfRange {
  scale = Scale.of(samples)
  columns = support.map(sample => scale.apply(sample))
  rows = samples
    .filter(sample => not support.any(other => other.index == sample.index))
    .map(sample => scale.apply(sample))

  // With too few rows, many functions pass through every sample. Each extra row picks among them by
  // lowering the denominator's degree, so that two samples give a line.
  extra_rows = max(0, columns.size - 1 - rows.size)
  var qr = Qr.new(rows.size + extra_rows)
  for column in columns {
    entries = rows.map(row => (row.value - column.value) / (row.point - column.point))
    qr.push(entries + powers(column.point - columns[0].point, extra_rows))
  }

  weights = qr.smallest_singular_vector()
  if not weights.all(weight => weight.is_finite()) { fail OutOfRange {} }
  Barycentric { support, weights }
}

fn powers(z: Complex, count: Size) -> List<Complex> {
  var list = List<Complex>(), power = one
  for _ in 0..count {
    list.push(power)
    power = power * z
  }

  list
}
