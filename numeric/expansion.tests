// Returns the sum of these coefficients over the nodes -1, 0 and 1.
fn sum_of(coefficients: [F64]) -> List<Fraction> {
  List.filled_by(3, j => {
    Fraction { node: Complex { re: F64(j - 1) }, coefficient: Complex { re: coefficients[j] } }
  })
}

// This is 1 / (z - 2)².
test "an exactly double pole costs a precise expansion only half of the digits" {
  [a, b] =
    precise_expansion(sum_of([0.5, -1.0, 0.5]), sum_of([4.5, -4.0, 0.5])) else panic("two poles")
  sum = a.residue / (4.0 - a.pole) + b.residue / (4.0 - b.pole)
  expect sum.distance_to(Complex { re: 0.25 }) < 1e-7
}

// This is z² / (z - 2).
test "a pole at infinity has no term, and leaves the others right" {
  expect precise_expansion(sum_of([0.5, 0.0, 0.5]), sum_of([-1.5, 2.0, -0.5])) is [term]
    and term.pole.distance_to(Complex { re: 2.0 }) < 1e-14
    and term.residue.distance_to(Complex { re: 4.0 }) < 1e-14
}
