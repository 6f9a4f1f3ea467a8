import random

type Count = Int where 1 <= it <= 8

// The first node is 0 or above it.
fn drawn(edit rng: random.Rng, count: Count, first: F64, has_constant: Bool) -> RealSum {
  fractions = List.filled_by(count, k => {
    Fraction {
      node: Complex { re: 0.0, im: first + 0.1 * F64(k) },
      coefficient: Complex { re: rng.normal(), im: rng.normal() },
    }
  })

  RealSum { fractions, constant: if has_constant { rng.normal() } else { none } }
}

fn expect_partial_fractions(above: RealSum, below: RealSum, within: F64) {
  poles = below.roots()
  expect with_conjugates(poles).size == below.degree()

  z = Complex { re: 0.3, im: 0.7 }
  var sum = Complex { re: above.leading() / below.leading() }
  for k, residue in above.residues(below, poles) {
    sum += residue / (z - poles[k])
    if poles[k].im != 0.0 { sum += residue.conj() / (z - poles[k].conj()) }
  }

  expect sum.distance_to(above.at(z) / below.at(z)) <= within
}

test "a ratio of sums is its constant plus its partial fractions" (
  seed: u16,
  count: Count,
  has_constant: Bool,
) {
  var rng = random.new(seed)
  first = each(0.0, 0.05)
  above = drawn(edit rng, count, first, has_constant)
  expect_partial_fractions(above, drawn(edit rng, count, first, has_constant), 1e-10)
}

// This is (z² + slope z + level) / (z² + 1).
fn quadratic(slope: F64, level: F64) -> RealSum {
  coefficient = Complex { re: 0.5 * slope, im: 0.5 * (1.0 - level) }
  RealSum {
    fractions: [Fraction { node: Complex { re: 0.0, im: 1.0 }, coefficient }],
    constant: 1.0,
  }
}

test "an exactly double pole costs a ratio of real sums only half of the digits" {
  expect_partial_fractions(
    quadratic(3.0, 5.0),
    each(quadratic(2.0, 1.0), quadratic(0.0, 0.0)),
    1e-6,
  )
}

test "a root's real part is found even where it's far below rounding" {
  expect quadratic(2e-20, 1e-12).roots() is [root] and root.re.is_near(-1e-20, 1e-24)
}

expect quadratic(0.0, 1.0).roots() == [Complex { re: 0.0, im: 1.0 }]
expect RealSum { fractions: [], constant: 3.0 }.roots().is_empty()
