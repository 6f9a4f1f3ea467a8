// Draws functions by their zeros and poles, and looks for those in fits of noisy samples.

import aaa { Complex, Fit }
import random
import ./factors { expect_own_roots }
import ./helpers { best_effort_up_to, complex, grid, real }

type PeakCount = Int where 1 <= it <= 3
type Digits = Int where 3 <= it <= 7

data Drawn { seed: u16, peaks: PeakCount, is_real: Bool, digits: Digits }

// The function Π (z - zero) / Π (z - pole).
data Truth { zeros: List<Complex>, poles: List<Complex> }

// Each peak has a band of [-1, 1] to itself, with a zero on either side. A real one is a pair.
fn Drawn.truth(self) -> Truth {
  var rng = random.stream(@seed, 0), truth = Truth { zeros: [], poles: [] }
  width = 2.0 / F64(@peaks)
  for k in 0..@peaks {
    center = width * (F64(k) + 0.45 + 0.1 * rng.float()) - 1.0
    pole = complex(center, width * (0.05 + 0.05 * rng.float()))
    truth.poles.extend([pole, if @is_real { pole.conj() } else { pole.conj() + 0.05 * width }])
    for side in [-1.0, 1.0] {
      height = if @is_real { 0.0 } else { 0.04 * (rng.float() - 0.5) }
      truth.zeros.push(complex(side * (0.1 + 0.2 * rng.float()), height) * width + center)
    }
  }

  truth
}

// Returns the value at z, less any factor that's zero there. That's the slope at a zero, and the
// residue at a pole.
fn Truth.at(self, z: Complex) -> Complex {
  var product = real(1.0)
  for zero in @zeros.filter(zero => zero != z) { product = product * (z - zero) }
  for pole in @poles.filter(pole => pole != z) { product = product / (z - pole) }
  product
}

fn Drawn.deviation(self) -> F64 { F64(0.1).powi(@digits) }

fn Drawn.measure(self, points: [Complex]) -> List<Complex> {
  var rng = random.stream(@seed, 1)
  truth = @truth()
  points.map(z => {
    truth.at(z) + complex(rng.normal(), if @is_real { 0.0 } else { rng.normal() }) * @deviation()
  })
}

// Each bound is about what it takes to move the function by ten standard deviations.
fn Drawn.expect_true_roots(self, fit: Fit) {
  truth = @truth()
  bound = 10.0 * @deviation()
  for zero in truth.zeros {
    expect fit.zeros.any(found => found.distance_to(zero) * truth.at(zero).abs() <= bound)
  }

  for pole in truth.poles {
    (residue, height) = (truth.at(pole), pole.im.abs())
    expect fit.poles.any(found => {
      found.location.distance_to(pole) * residue.abs() <= bound * height * height
        and found.residue.distance_to(residue) <= bound * height
    })
  }
}

test "a noisy fit has the true zeros, poles and residues" (drawn: Drawn, is_in_reach: Bool) {
  set_time_limit(120s)
  points = grid(-1.0, 1.0, 200).map(real)
  values = drawn.measure(points)
  largest = values.map(value => value.abs()).max() else panic("there are values")
  tolerance = if is_in_reach { 10.0 * drawn.deviation() / largest } else { 0.0 }
  fit = aaa.fit(points, values, tolerance, best_effort_up_to(20))
  drawn.expect_true_roots(fit)
  expect fit.zeros.size == fit.poles.size
  expect_own_roots(fit, points)
}

type Twist = no_cleanup | too_few_poles | outlier | repeats | other_units

test "a noisy fit's roots are its own, however it was reached" (drawn: Drawn, twist: Twist) {
  set_time_limit(120s)
  var points = grid(-1.0, 1.0, 120).map(real), options = best_effort_up_to(20)
  var values = drawn.measure(points)
  match twist {
    :no_cleanup => options.cleanup = false
    :too_few_poles => options.max_support = 2 * drawn.peaks
    :outlier => values[Int(drawn.seed) % values.size] += real(1.0)
    :repeats => {
      points = points[50..60].list() + points
      values = values[50..60].list() + values
    }
    :other_units => {
      points = points.map(z => z * 3e20)
      values = values.map(value => value * 7e-30)
    }
  }

  expect_own_roots(aaa.fit(points, values, 0.0, options), points)
}

test "a fit that was pruned on a share of its samples has the true roots, and they're its own" {
  set_time_limit(120s)
  drawn = Drawn { seed: 1, peaks: 2, is_real: each(false, true), digits: 4 }
  points = grid(-1.0, 1.0, 4100).map(real)
  fit = aaa.fit(points, drawn.measure(points), 0.0, best_effort_up_to(8))
  expect fit.poles.size == 4 and fit.zeros.size == 4
  drawn.expect_true_roots(fit)
  expect_own_roots(fit, points)
}
