import ./helpers { has_just, swept, system_poles, system_with }
import ./loewner { Loewner }
import ./samples { Sample }
import ./poles { poles_of }

test "unstable poles are reflected, unless they're allowed" {
  unstable = [-system_poles[0].conj(), -system_poles[1].conj(), system_poles[2]]
  form = system_with(unstable)
  expect tamed(form, :stable) is some(stable) and has_just(stable, system_poles, 1e-11)
  expect tamed(form, :real)?.weights == form.weights
}

fn expect_tamed(degree: Int, within: F64, f: fn(Complex) -> Complex) {
  samples = swept([])[20..].map(sample => Sample { ..sample, value: f(sample.point) })
  for first in 0..80 {
    var matrix = Loewner(samples, is_mirrored: true)
    for k in 0..degree.ceil_div(2) { matrix.adopt(samples[first + 90 * k]) }
    form = tamed(matrix.solve(degree), :stable) else panic("it can be tamed")
    poles = poles_of(form).map(pole => pole.location)
    expect with_conjugates(poles).size == degree and poles.all(pole => pole.re <= 0.0)
    expect form.worst_miss(samples) <= within
  }
}

test "a double pole on the axis is made stable at the cost of rounding" {
  expect_tamed(2, 1e-12, s => 0.01 / (s * s))
  expect_tamed(4, 1e-12, s => 0.25 / ((s * s + 1.5) * (s * s + 1.5)))
}

test "poles at infinity are brought in at about that cost" {
  expect_tamed(1, 1e-12, s => s + 1.0)
  expect_tamed(2, 1e-10, s => s * s)
}
