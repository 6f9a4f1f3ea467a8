import random

fn factored(matrix: [List<Complex>]) -> Qr {
  var qr = Qr.new(matrix[0].size)
  for column in matrix { qr.push(column) }
  qr
}

fn random_column(edit rng: random.Rng, rows: Size) -> List<Complex> {
  List.filled_by(rows, _ => Complex { re: rng.normal(), im: rng.normal() })
}

fn length_of_product(matrix: [List<Complex>], vector: [Complex]) -> F64 {
  var product = List.filled(matrix[0].size, zero)
  for k, column in matrix { subtract_multiple(edit product, vector[k], column) }
  length(product)
}

type Side = Int where 1 <= it <= 8

test "R's columns have the inner products of the matrix's" (seed: u16, rows: Side, count: Side) {
  var rng = random.new(seed)
  matrix = List.filled_by(count, _ => random_column(edit rng, rows))
  r = factored(matrix).triangle
  for k in 0..count {
    for j in 0..=k {
      expect dot(r[j], r[k][..j + 1]).distance_to(dot(matrix[j], matrix[k])) < 1e-13
    }
  }
}

test "a matrix with too few rows gets a null vector" (seed: u16, rows: Side, extra: Side) {
  var rng = random.new(seed)
  matrix = List.filled_by(rows + extra, _ => random_column(edit rng, rows))
  vector = factored(matrix).smallest_singular_vector()
  expect length(vector).is_near(1.0, 1e-14) and length_of_product(matrix, vector) < 1e-13
}

test "the smallest singular vector of a known matrix is found" {
  // The matrix [2 i; -i 2] has the singular values 3 and 1, and the second belongs to (1, i).
  i = Complex { re: 0.0, im: 1.0 }
  matrix: List<List<Complex>> = [[one * 2.0, -i], [i, one * 2.0]]
  vector = factored(matrix).smallest_singular_vector()
  expect length_of_product(matrix, vector).is_near(1.0, 1e-14)
  expect (vector[1] / vector[0]).distance_to(i) < 1e-14
}

test "a zero matrix and a chain of zero pivots don't overflow" {
  filler = each(zero, one)
  matrix = List.filled_by(40, k => List.filled_by(40, row => if row < k { filler } else { zero }))
  vector = factored(matrix).smallest_singular_vector()
  expect length(vector).is_near(1.0, 1e-14) and length_of_product(matrix, vector) < 1e-14
}

test "a column's length is right at any scale" {
  unit = each(1e-300, 1.0, 1e300)
  expect (length([one * 3.0 * unit, one * 4.0 * unit]) / unit).is_near(5.0, 1e-14)
}

test "a least-squares solution's misses are orthogonal to the columns" (seed: u16, count: Side) {
  var rng = random.new(seed)
  matrix = List.filled_by(count, _ => random_column(edit rng, 12))
  var misses = random_column(edit rng, 12)
  qr = factored(matrix)
  x = qr.solution(qr.coordinates(misses))
  for k, column in matrix { subtract_multiple(edit misses, x[k], column) }
  for column in matrix { expect dot(column, misses).abs() < 1e-12 }
}

test "a solution that's held to zero in some entries is that of the other columns" (seed: u16) {
  var rng = random.new(seed)
  matrix = List.filled_by(4, _ => random_column(edit rng, 12))
  b = random_column(edit rng, 12)
  conditions = List.filled_by(2, _ => random_column(edit rng, 2) + [zero, zero])
  (whole, part) = (factored(matrix), factored(matrix[2..]))
  x = whole.solution(whole.constrained(whole.coordinates(b), conditions))
  wanted = List.filled(2, zero) + part.solution(part.coordinates(b))
  for k in 0..4 { expect x[k].distance_to(wanted[k]) < 1e-10 }
}

test "real unknowns are those of a matrix with a row for each part" (
  seed: u16,
  rows: Side,
  count: Side,
) {
  var rng = random.new(seed), qr = Qr.new(rows, has_real_unknowns: true)
  matrix = List.filled_by(count, _ => random_column(edit rng, rows))
  for column in matrix { qr.push(column) }
  plain = factored(matrix.map(column => parts(column)))
  least = length_of_product(matrix, plain.smallest_singular_vector())
  vector = qr.smallest_singular_vector()
  expect vector.all(x => x.im == 0.0) and length_of_product(matrix, vector).is_near(least, 1e-12)

  if count > 2 * rows { return }
  target = random_column(edit rng, rows)
  wanted = plain.solution(plain.coordinates(parts(target)))
  for k, x in qr.solution(qr.coordinates(target)) {
    expect x.im == 0.0 and x.distance_to(wanted[k]) <= 1e-9 * length(wanted)
  }
}

fn parts(column: [Complex]) -> List<Complex> {
  column.map(z => Complex { re: z.re }) + column.map(z => Complex { re: z.im })
}
