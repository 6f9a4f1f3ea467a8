import random

fn real(re: F64) -> Complex { Complex { re } }

// Expands Π (z - root) / Π (z - node) into partial fractions.
fn with_roots(wanted: [Complex], nodes: [Complex]) -> List<Fraction> {
  nodes.map(node => {
    var coefficient = one
    for root in wanted { coefficient = coefficient * (node - root) }
    for other in nodes {
      if other != node { coefficient = coefficient / (node - other) }
    }

    Fraction { node, coefficient }
  })
}

fn are_near(found: [Complex], wanted: [Complex], relative: F64) -> Bool {
  found.size == wanted.size
    and wanted.all(root => found.any(z => z.distance_to(root) <= relative * root.abs()))
}

type Degree = Int where 0 <= it <= 12

test "the roots that a sum was built from are found" (seed: u16, degree: Degree) {
  var rng = random.new(seed)
  wanted = List.filled_by(degree, _ => Complex { re: rng.normal(), im: rng.normal() })
  nodes = List.filled_by(degree + 1, k => Complex.polar(1.0, 6.28 * F64(k) / F64(degree + 1)))
  expect are_near(roots(with_roots(wanted, nodes)), wanted, 1e-8)
}

test "a real sum's roots are exactly real or exact conjugates" {
  pair = Complex { re: 0.25, im: 1e-3 }
  wanted = [real(-3.0), pair.conj(), pair, real(0.5)]
  fractions = with_roots(wanted, [-1.0, -0.3, 0.1, 0.7, 1.0].map(real))
  found = roots(fractions.map(f => Fraction { ..f, coefficient: real(f.coefficient.re) }))
  expect are_near(found, wanted, 1e-11)
  expect found[0].im == 0.0 and found[1] == found[2].conj() and found[3].im == 0.0
}

test "roots at infinity are left out" {
  nodes = [-1.0, -0.3, 0.1, 0.7, 1.0].map(real)
  expect are_near(roots(with_roots([real(2.0)], nodes)), [real(2.0)], 1e-13)
  expect roots(with_roots([], nodes)).is_empty()
}

test "roots that crowd over twenty orders of magnitude each keep their digits" {
  wanted = List.filled_by(10, k => real(-F64(0.01).powi(k)))
  nodes = List.filled_by(11, k => real(10.0 * F64(0.01).powi(k)))
  expect are_near(roots(with_roots(wanted, nodes)), wanted, 1e-13)
}

test "a root may be on a node, or within rounding of one" {
  root = real(each(0.0, 1e-30))
  fractions = with_roots([root, real(3.0)], [-1.0, 0.0, 1.0].map(real))
  expect are_near(roots(fractions), [root, real(3.0)], 1e-14)
}

test "a double root is found twice, to half the digits" {
  wanted = [real(0.5), real(0.5)]
  found = roots(with_roots(wanted, [-1.0, 0.0, 1.0].map(real)))
  expect found.size == 2 and found.all(z => z.distance_to(real(0.5)) < 1e-7)
}

expect roots([Fraction { node: one, coefficient: zero }]).is_empty()

test "a far pole's residue keeps its digits when another root is at infinity" {
  nodes = [-1.0, 0.0, 1.0].map(real)
  above = with_roots([real(0.5), real(-0.5)], nodes)
  pole = real(each(0.125, 2.0, 1e6))
  [residue] = rough_residues(above, with_roots([pole], nodes), [pole]) else panic("one pole")
  expect (residue / (pole * pole - 0.25)).distance_to(one) < 1e-9
}
