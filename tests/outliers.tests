// Samples that a fit can reach only by a pole that sits right on them.

import aaa { Options, ToleranceMissed }
import ./helpers { grid }

const best_effort = Options { best_effort: true }

test "a spike beside a pulse is an outlier, though most of the values are tiny" {
  xs = grid(-1.0, 1.0, 200)
  var ys = xs.map(x => (-30.0 * x * x).exp())
  ys[120] += 0.3
  expect aaa.fit_real(xs, ys, 1e-8) fails ToleranceMissed { .. }
  expect aaa.fit_real(xs, ys, 1e-8, best_effort).error.is_near(0.3, 1e-7)
}

test "five samples aren't met by a flat line with poles of no strength" {
  ys = each([0.0, 1.0, 0.0, 0.0, 1.0], [1.0, 0.0, 0.0, 0.0, 1.0])
  fit = aaa.fit_real(grid(0.0, 4.0, 5), ys, 1e-12)
  expect fit.poles.all(pole => pole.strength() > 1e-3)
}
