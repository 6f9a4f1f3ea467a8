// Arithmetic on columns of complex numbers.

import math
import ./complex { Complex, zero }

// Returns the inner product, in which `a` is conjugated.
pub fn dot(a: [Complex], b: [Complex]) -> Complex {
  require a.size == b.size

  var sum = zero
  for i in 0..a.size { sum += a[i].conj() * b[i] }
  sum
}

// Returns the real part of the inner product.
pub fn real_dot(a: [Complex], b: [Complex]) -> F64 {
  require a.size == b.size

  math.sum_of_pairs(a, b, (x, y) => x.re * y.re + x.im * y.im)
}

pub fn squared_distance(a: [Complex], b: [Complex]) -> F64 {
  require a.size == b.size

  var sum = 0.0
  for i in 0..a.size { sum += (a[i] - b[i]).abs_squared() }
  sum
}

pub fn subtract_multiple(edit column: [Complex], factor: Complex, other: [Complex]) {
  require column.size == other.size

  for i in 0..column.size { column[i] -= factor * other[i] }
}

pub fn divide(edit column: [Complex], divisor: F64) {
  for edit entry in column { entry = entry / divisor }
}

pub fn largest_part(column: [Complex]) -> F64 {
  var largest = 0.0
  for entry in column { largest = max(largest, entry.largest_part()) }
  largest
}

// Returns the Euclidean length, even where the entries' squares would overflow or vanish.
pub fn length(column: [Complex]) -> F64 {
  plain = dot(column, column).re.sqrt()
  if 1e-140 < plain < 1e140 { return plain }

  unit = largest_part(column)
  if unit == 0.0 { return 0.0 }
  var sum = 0.0
  for entry in column { sum += (entry / unit).abs_squared() }
  unit * sum.sqrt()
}
