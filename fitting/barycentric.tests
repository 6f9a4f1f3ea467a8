import ./delays { Delayed }

fn real(re: F64) -> Complex { Complex { re } }

// This is 1 / (1 - z / (2 * unit)), with support at 0 and at the unit.
fn hyperbola(unit: F64) -> Barycentric {
  support: List<Sample> = [
    Sample { index: 0, point: zero, value: real(1.0) },
    Sample { index: 1, point: real(unit), value: real(2.0) },
  ]
  Barycentric { support, weights: [real(1.0), real(-0.5)] }
}

expect hyperbola(1.0).at(real(1.0)) == real(2.0)
expect hyperbola(1.0).at(real(-0.0)) == real(1.0)
expect not hyperbola(1.0).at(real(2.0)).is_finite()
expect not hyperbola(1.0).at(real(F64.nan())).is_finite()
expect not hyperbola(1.0).at(real(F64.infinity())).is_finite()

test "a plain form is the rational function that its weights describe, at any scale" {
  unit = each(1e-300, 1.0, 1e300)
  z = Complex { re: each(-3.0, 0.5, 7.0), im: each(0.0, 1.5) }
  expect hyperbola(unit).miss(z * unit, 1.0 / (1.0 - z / 2.0)) < 1e-15
}

test "a point next to a support point doesn't overflow" {
  expect hyperbola(1.0).at(real(each(5e-324, 1e-200))).distance_to(real(1.0)) < 1e-15
}

test "the error is the worst miss, and a pole on a sample is an infinite one" {
  form = Delayed.plain(hyperbola(1.0))
  expect form.error([zero, real(1.0)], [real(1.25), real(1.5)]) == 0.5
  expect form.error([real(2.0), zero], [zero, zero]) == F64.infinity()
}

// These are 1 / (1 + s / unit), with support at i times the unit, and at 0 and infinity.
fn lags(unit: F64) -> List<Barycentric> {
  corner = Sample {
    index: 0,
    point: Complex { re: 0.0, im: unit },
    value: Complex { re: 0.5, im: -0.5 },
  }

  level = Sample { index: 0, point: zero, value: real(1.0) }
  [
    Barycentric.mirrored([corner], [Complex { re: 1.0, im: -1.0 }], none),
    Barycentric.mirrored([level], [real(0.5)], FarNode { weight: 1.0 / unit, value: 0.0 }),
  ]
}

test "a mirrored form is the real function that its weights describe, at any scale" {
  unit = each(1e-300, 1.0, 1e300)
  z = Complex { re: each(-3.0, 0.25, 7.0), im: each(0.0, 0.5, -1.5) }
  for form in lags(unit) {
    expect form.degree() == 1 and form.miss(z * unit, 1.0 / (1.0 + z)) < 1e-15
    expect form.at(z.conj() * unit) == form.at(z * unit).conj()
    expect form.at(form.support[0].point.conj()) == form.support[0].value.conj()
  }
}

test "a far node alone is a constant" {
  form = Barycentric.mirrored([], [], FarNode { weight: 0.5, value: 3.0 })
  expect form.degree() == 0 and form.at(real(each(0.0, 1e300))) == real(3.0)
  expect not form.at(real(F64.nan())).is_finite()
}

test "adding a term and dropping it again leaves a mirrored form as it was" {
  extra = Sample { index: 1, point: Complex { re: 0.0, im: 3.0 }, value: real(7.0) }
  for form in lags(1.0) {
    expect form.with_term(extra, real(2.0)).without_term(1) == form
  }
}
