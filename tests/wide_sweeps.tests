// Systems with a mode and two lags that are decades apart, on wide logarithmic sweeps.

import aaa { Complex, Fit }
import random
import ./helpers { rounded }
import ./sweeps { Sweep }

// The corners are the lags', highest first.
data Plant { natural: F64, damping: F64, corners: [F64; 2] }

fn Plant.at(self, s: Complex) -> Complex {
  loss = s * (2.0 * @damping * @natural)
  var sum = loss / (s * s + loss + @natural * @natural)
  for corner in reverse @corners { sum += corner / (s + corner) }
  sum
}

fn Plant.expect_found_by(self, fit: Fit) {
  lags = fit.poles.filter(pole => pole.location.im == 0.0)
  expect fit.poles.size == 4 and lags.size == 2
  for k, corner in @corners {
    expect lags[k].location.re.is_near(-corner, 0.01 * corner)
    expect lags[k].residue.re.is_near(corner, 0.01 * corner)
  }

  expect fit.modes() is [found]
    and found.natural_frequency.is_near(@natural, 0.0005 * @natural)
    and found.damping_ratio.is_near(@damping, 0.001)
}

fn decades(count: Int, per_decade: Int) -> List<F64> {
  List.filled_by(count * per_decade + 1, k => F64(10.0).pow(F64(k) / F64(per_decade)))
}

test "a rounded sweep of six decades gives its four poles at any tolerance above the rounding" {
  set_time_limit(120s)
  plant = Plant { natural: 2.0, damping: 0.02, corners: [10_000.0, 500.0] }
  sweep = Sweep(decades(6, 200), s => rounded(plant.at(s), 3))
  plant.expect_found_by(sweep.fit(each(2e-3, 1e-3, 5e-4, 3e-4)))
}

test "a drawn, rounded sweep of up to nine decades gives its four poles" (seed: u16) {
  set_time_limit(120s)
  var rng = random.new(seed)
  count = rng.between(5, 9)
  lower = F64(10.0).pow(2.0 + (F64(count) - 4.0) * rng.float())
  plant = Plant {
    natural: 2.0 + 8.0 * rng.float(),
    damping: 0.02 + 0.03 * rng.float(),
    corners: [lower * (5.0 + 20.0 * rng.float()), lower],
  }

  sweep = Sweep(decades(count, 100), s => rounded(plant.at(s), 3))
  plant.expect_found_by(sweep.checked_fit(5e-4 + 1.5e-3 * rng.float(), aaa.Options {}, false))
}
