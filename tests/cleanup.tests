import aaa { Fit, Options, ToleranceMissed }
import math
import ./helpers { complex, grid, noisy, real, runge, unit_circle }

fn has_only_runge_poles(fit: Fit) -> Bool {
  fit.poles.size == 2
    and fit.poles.all(pole => complex(pole.location.re, pole.location.im.abs() - 0.2).abs() < 1e-3)
}

test "the poles that noise made are removed, and the tolerance is still met" {
  xs = grid(-1.0, 1.0, 40)
  var untidy = 0
  for seed in 0..20 {
    ys = noisy(xs.map(runge), 1e-4, seed)
    untidy += Int(aaa.fit_real(xs, ys, 5e-4, Options { cleanup: false }).poles.size > 2)
    fit = aaa.fit_real(xs, ys, 5e-4)
    expect has_only_runge_poles(fit) and fit.meets_tolerance()
  }

  expect untidy >= 3
}

test "with a tolerance below the noise, a best effort has only the true poles" {
  xs = grid(-1.0, 1.0, 200)
  ys = noisy(xs.map(runge), 1e-4, each(0..5))
  fit = aaa.fit_real(xs, ys, 1e-10, Options { max_support: 20, best_effort: true })
  expect has_only_runge_poles(fit) and not fit.meets_tolerance() and 1e-4 < fit.error < 1e-3
}

test "complex samples are cleaned too" {
  zs = unit_circle(150)
  seed = each(0..3)
  zeros = zs.map(_ => 0.0)
  (across, up) = (noisy(zeros, 1e-6, seed), noisy(zeros, 1e-6, seed + 100))
  values = List.filled_by(zs.size, i => {
    1.0 / (zs[i] - 1.1) + 1.0 / (zs[i] - complex(0.0, 0.7)) + complex(across[i], up[i])
  })

  fit = aaa.fit(zs, values, 0.0, Options { max_support: 20, best_effort: true })
  expect fit.poles.size == 2 and fit.poles[1].location.distance_to(real(1.1)) < 1e-5
}

test "a weak resonance that stands above the noise is kept" {
  xs = grid(-1.0, 1.0, 300)
  exact = xs.map(x => runge(x) + 1e-7 / ((x - 0.6) * (x - 0.6) + 1e-3))
  options = Options { max_support: 20, best_effort: true }
  fit = aaa.fit_real(xs, noisy(exact, 1e-7, each(0..3)), each(0.0, 2e-6), options)
  expect fit.poles.size == 4
  expect fit.poles[3].location.distance_to(complex(0.6, F64(1e-3).sqrt())) < 1e-3
}

test "the faint poles that trace a branch point are kept" {
  xs = grid(-8.0, 0.0, 200).map(power => F64(10.0).pow(power))
  fit = aaa.fit_real(xs, xs.map(x => x.sqrt()), 1e-8)
  expect fit.poles.size > 15
  expect fit.poles.all(pole => pole.location.im == 0.0 and pole.location.re < 0.0)
}

test "a tolerance below rounding doesn't buy poles with it" {
  xs = grid(-1.0, 1.0, each(20, 100))
  fit = aaa.fit_real(xs, xs.map(runge), 0.0, Options { max_support: 30, best_effort: true })
  expect has_only_runge_poles(fit) and fit.error <= 1e-14
}

test "a fit that meets the tolerance only by following the noise is given up" {
  xs = grid(-1.0, 1.0, 61)
  ys = noisy(xs.map(runge), 1e-4, each(0..5))
  untidy = aaa.fit_real(xs, ys, 1e-10, Options { cleanup: false })
  expect untidy.meets_tolerance() and untidy.poles.size == 30

  expect aaa.fit_real(xs, ys, 1e-10) fails ToleranceMissed { .. }
  fit = aaa.fit_real(xs, ys, 1e-10, Options { best_effort: true })
  expect has_only_runge_poles(fit) and 1e-4 < fit.error < 1e-3
}

test "exact samples that are only just enough are still interpolated" {
  centers = grid(-0.9, 0.9, 5)
  xs = grid(-1.0, 1.0, 21)
  ys = xs.map(x => math.sum_of(centers, center => 1.0 / ((x - center) * (x - center) + 0.01)))
  fit = aaa.fit_real(xs, ys, 1e-12)
  expect fit.poles.size == 10 and fit.poles.all(pole => pole.location.im.abs().is_near(0.1, 1e-6))
}

test "an outlier's pole is removed, and the error then shows the outlier" {
  xs = grid(-1.0, 1.0, 100)
  var ys = xs.map(runge)
  ys[each(0, 17, 50)] += 0.01
  expect aaa.fit_real(xs, ys, 1e-12, Options { cleanup: false }).poles.size == 3
  expect aaa.fit_real(xs, ys, 1e-12) fails ToleranceMissed { .. }

  fit = aaa.fit_real(xs, ys, 1e-12, Options { best_effort: true })
  expect has_only_runge_poles(fit) and fit.error.is_near(0.01, 1e-12)
  for x in xs { expect fit.at_real(x).is_near(runge(x), 1e-12) }
}

test "a spike on a flat line is an outlier" {
  level = each(0.0, 3.0)
  xs = grid(0.0, 9.0, 10)
  ys = xs.map(x => if x == 4.0 { level + 1.0 } else { level })
  fit = aaa.fit_real(xs, ys, 1e-12, Options { best_effort: true })
  expect fit.poles.is_empty() and fit.error.is_near(1.0, 1e-14)
}

test "a run of outliers leaves no pole behind on any of them" {
  xs = grid(0.0, 99.0, 100)
  first = F64(each(90..100))
  ys = xs.map(x => if x >= first { 1.0 } else { -1.0 })
  fit = aaa.fit_real(xs, ys, 1e-4, Options { best_effort: true })
  expect fit.meets_tolerance() or (fit.poles.is_empty() and fit.error.is_near(2.0, 1e-14))
}

test "a jump with many samples on each side is fitted" {
  xs = grid(-1.0, 1.0, 100)
  fit = aaa.fit_real(xs, xs.map(x => x.sign()), 1e-6)
  expect fit.at_real(0.5).is_near(1.0, 1e-5) and fit.at_real(-0.5).is_near(-1.0, 1e-5)
}

test "a true pole that a sample nearly lands on is kept" {
  xs = grid(-1.0, 1.0, 101)
  fit = aaa.fit_real(xs, xs.map(x => 1.0 / (x - 1e-11)), 1e-13)
  expect fit.poles.size == 1 and fit.poles[0].strength().is_near(1.0, 1e-12)
}

test "three samples of a parabola give the parabola" {
  fit = aaa.fit_real([-1.0, 0.0, 1.0], [1.0, 0.0, 1.0], 1e-13)
  expect fit.poles.is_empty() and fit.at_real(0.5).is_near(0.25, 1e-15)
}

test "a loose tolerance doesn't make sharp true poles look like noise" {
  xs = grid(-5.0, 5.0, each(40..90))
  expect aaa.fit_real(xs, xs.map(x => x.tan()), 0.1).meets_tolerance()
}

test "weak, narrow resonances in exact samples are all kept" {
  centers = grid(-0.777, 0.888, 6)
  xs = grid(-1.0, 1.0, 200)
  ys = xs.map(x => 1.0 + math.sum_of(centers, center => 1e-9 / ((x - center).powi(2) + 1e-5)))
  expect aaa.fit_real(xs, ys, 1e-12).poles.size == 12
}

test "a limit that leaves just room for the true poles is enough in noise" {
  xs = grid(-1.0, 1.0, 1000)
  fit = aaa.fit_real(xs, noisy(xs.map(runge), 0.01, each(0..20)), 0.1, Options { max_support: 3 })
  expect fit.poles.size == 2
  expect fit.poles.any(pole => pole.location.distance_to(complex(0.0, 0.2)) < 0.01)
}

test "a ripple that a few exact samples only just show isn't taken for noise" {
  xs = grid(-1.0, 1.0, each(24..50))
  expect aaa.fit_real(xs, xs.map(x => 10.0 + x + 0.3 * (15.0 * x).sin()), 1e-8).meets_tolerance()
}

test "exact samples keep the fit that the search found" {
  xs = grid(-1.0, 1.0, each(300, 2000))
  ys = xs.map(x => (3.0 * x).tan() + x.exp())
  tolerance = each(1e-4, 1e-8, 1e-12)
  plain = aaa.fit_real(xs, ys, tolerance, Options { cleanup: false })
  expect aaa.fit_real(xs, ys, tolerance).weights() == plain.weights()
}
