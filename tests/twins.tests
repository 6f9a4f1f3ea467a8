// Samples that all but repeat others, as when two sweeps of the same points are merged.

import aaa
import ./helpers { complex, grid, noisy, runge }

test "a grid that's computed in two ways is fitted as well as one" {
  xs = grid(-1.0, 1.0, 101) + grid(-1.0, 1.0, 101).map(x => x * (1.0 + F64.epsilon()))
  fit = aaa.fit_real(xs, xs.map(x => x.exp()), 1e-12)
  expect fit.support().size <= 7
}

test "two noisy sweeps of nearly the same points show their poles" {
  xs = grid(-1.0, 1.0, 200) + grid(-1.0, 1.0, 200).map(x => x + 1e-9)
  fit = aaa.fit_real(xs, noisy(xs.map(runge), 1e-6, 1), 1e-5)
  expect fit.poles.size == 2 and fit.poles[1].location.distance_to(complex(0.0, 0.2)) < 1e-5
}
