import math { pi }
import ../numeric/complex { one, zero }
import ./helpers { swept, system_poles, system_with }

fn at_frequency(frequency: F64, value: Complex) -> Sample {
  Sample { index: 0, point: Complex { re: 0.0, im: frequency }, value }
}

test "a delay lags the phase, and shrinks a value right of the imaginary axis" {
  s = Complex { re: F64(4.0).ln(), im: pi }
  expect delayed(one, s, 0.5).distance_to(Complex { re: 0.0, im: -0.5 }) <= 1e-15
}

test "a delayed value overflows or vanishes only if the product does" {
  far = Complex { re: 600.0 * F64(10.0).ln() }
  expect (delayed(one * 1e-300, -far, 1.0).re / 1e300).is_near(1.0, 1e-12)
  expect (delayed(one * 1e300, far, 1.0).re / 1e-300).is_near(1.0, 1e-12)

  furthest = Complex { re: F64.max_value() }
  expect delayed(one, -furthest, 2.0) == Complex { re: F64.infinity() }
  expect delayed(zero, -furthest, 2.0) == zero and delayed(one, furthest, 2.0) == zero
}

test "taking a delay out leads the phase, and leaves a value at 0 alone" {
  at_zero = at_frequency(0.0, Complex { re: 3.0, im: each(0.0, 1e-300) })
  advanced = without_delay([at_zero, at_frequency(pi, one)], 0.5)
  expect advanced[0] == at_zero
  expect advanced[1].value.distance_to(Complex { re: 0.0, im: 1.0 }) <= 1e-15
}

test "any phase that fits in a float can be taken out" {
  samples: List<Sample> = [at_frequency(1e10, one)]
  expect without_delay(samples, each(1e6, 1.7e298))[0].value.abs().is_near(1.0, 1e-15)
  expect without_delay(samples, 1.8e298) fails OutOfRange {}
}

test "a delayed form follows the measured values, and gives its support's exactly" {
  samples = swept(system_poles)
  measured = samples.map(sample => sample.value * Complex.polar(1.0, -30.0 * sample.point.im))
  form = Delayed(system_with(system_poles), 30.0, measured)
  expect form.error(samples.map(sample => sample.point), measured) <= 1e-12

  for sample in form.support {
    value = measured[sample.index]
    expect sample.value == value and form.at(sample.point) == value
    expect form.at(sample.point.conj()) == value.conj()
  }

  far = each(F64.infinity(), -F64.infinity(), F64.nan())
  expect not form.at(Complex { re: far }).is_finite()
  expect not form.at(Complex { re: 0.0, im: far }).is_finite()
  expect not form.at(Complex { re: 0.0, im: F64.max_value() }).is_finite()
}

test "a value that overflows as the delay is taken out is out of range" {
  var refused = 0
  for k in 1..=100 {
    sample = at_frequency(F64(k), Complex.polar(F64.max_value(), -F64(k)))
    advanced = without_delay([sample], 1.0) catch OutOfRange(_) {
      refused += 1
      continue
    }

    expect advanced[0].value.is_finite()
  }

  expect refused >= 1
}
