// Measurements on which slight noise once led the fit astray.

import aaa { Fit, Options }
import ./helpers { complex, grid, has_pole_near, noisy, real, rounded, runge }
import ./resonances { is_clean, response, structure }
import ./sweeps { log_points }

fn fit_rounded(decimals: Int, tolerance: F64, options: Options = Options {}) -> Fit {
  points = log_points(401)
  aaa.fit(points, points.map(s => rounded(response(structure, s), decimals)), tolerance, options)
}

test "a best effort on a rounded sweep is clean" {
  (decimals, most_error) = each((4, 0.0005), (3, 0.005))
  fit = fit_rounded(decimals, 1e-10, Options { best_effort: true })
  expect is_clean(fit, structure) and fit.error <= most_error
}

test "a rounded sweep that meets a loose tolerance is clean" {
  expect is_clean(fit_rounded(3, 2e-4), structure)
}

test "an exact sweep gives its six poles" {
  points = log_points(401)
  fit = aaa.fit(points, points.map(s => response(structure, s)), 1e-12)
  expect fit.poles.size == 6
  for pole in structure.map(mode => mode.pole()) {
    expect has_pole_near(fit, pole, 1e-6) and has_pole_near(fit, pole.conj(), 1e-6)
  }
}

test "a rounded sweep meets a tolerance that's well above the rounding" {
  expect is_clean(fit_rounded(3, 1e-4), structure)
}

test "a noisy bump meets a tolerance of ten standard deviations, with its own two poles" {
  xs = grid(-1.0, 1.0, 1001)
  var n = 9, ys = List<F64>()
  for x in xs {
    n = 16807 * n % 2147483647
    ys.push(runge(x) + 0.02 * (2.0 * F64(n) / 2147483647.0 - 1.0))
  }

  fit = aaa.fit_real(xs, ys, 0.12)
  expect fit.poles.size == 2
  expect has_pole_near(fit, complex(0.0, 0.2), 0.04)
    and has_pole_near(fit, complex(0.0, -0.2), 0.04)
}

// Generated inputs found this. The poles were left where one long step had put them.
test "a bump's poles settle, however well the first step goes" {
  pole = complex(0.15799217821850275, 0.2381028882994016)
  xs = grid(-1.0, 1.0, 355)
  ys = noisy(xs.map(x => pole.im * pole.im / (real(x) - pole).abs_squared()), 0.01, 17)
  expect has_pole_near(aaa.fit_real(xs, ys, 0.1, Options { max_support: 25 }), pole, 0.005)
}
