// Samples that all but repeat others, as when two sweeps of the same points are merged.

import aaa { Complex, Options }
import random
import ./helpers { complex, grid, has_pole_near, noisy, real, runge }

test "a grid that's computed in two ways is fitted as well as one" {
  xs = grid(-1.0, 1.0, 101) + grid(-1.0, 1.0, 101).map(x => x * (1.0 + F64.epsilon()))
  fit = aaa.fit_real(xs, xs.map(x => x.exp()), 1e-12)
  expect fit.support().size <= 7
}

test "two noisy sweeps of nearly the same points show their poles" {
  xs = grid(-1.0, 1.0, 200) + grid(-1.0, 1.0, 200).map(x => x + 1e-9)
  fit = aaa.fit_real(xs, noisy(xs.map(runge), 1e-6, 1), 1e-5)
  expect fit.poles.size == 2 and fit.poles[1].location.distance_to(complex(0.0, 0.2)) < 1e-5
}

type Orders = Int where 1 <= it <= 14
type Sweeps = Int where 1 <= it <= 6
type Noise = exact | slight | loud

// Each sweep is shifted from the last by 10^-orders of the spacing.
data Survey { seed: u16, orders: Orders, sweeps: Sweeps, noise: Noise, is_shuffled: Bool }

fn Survey.shift(self) -> F64 { 0.02 * F64(0.1).powi(@orders) }

fn Survey.poles(self) -> List<Complex> {
  var rng = random.stream(@seed, 0)
  List.filled_by(3, k => complex(0.5 * F64(k) - 0.6 + 0.2 * rng.float(), 0.05 + 0.1 * rng.float()))
}

fn Survey.points(self) -> List<Complex> {
  List.filled_by(@sweeps, k => grid(-1.0, 1.0, 101).map(x => real(x + F64(k) * @shift()))).join([])
}

// The function has a peak of this height at each pole.
fn Survey.expect_found(self, take points: List<Complex>, peaks: [(Complex, F64)]) {
  var rng = random.stream(@seed, 1), zs = Map.of(points, z => (z.re.bits(), z)).values()
  if @is_shuffled { rng.shuffle(edit zs) }
  deviation = match @noise {
    :exact => 0.0
    :slight => 1e-7
    :loud => 1e-4
  }

  values = zs.map(z => {
    var sum = complex(rng.normal(), rng.normal()) * deviation
    for (pole, height) in peaks { sum += height * pole.im / (z - pole) }
    sum
  })

  fit = aaa.fit(zs, values, max(15.0 * deviation, 1e-11), Options { max_support: 12 })
  expect fit.poles.size == peaks.size
  for (pole, _) in peaks { expect has_pole_near(fit, pole, 0.1 * pole.im) }
}

test "more sweeps never spoil a fit, however close their points are" (survey: Survey) {
  set_time_limit(120s)
  survey.expect_found(survey.points(), survey.poles().map(pole => (pole, 1.0)))
}

fn Survey.expect_narrow_peak(self, height: F64) {
  width = max(@shift(), 1e-10) / 10.0
  narrow = complex(0.91, width)
  zoom = grid(-10.0, 10.0, 20).map(x => real(narrow.re + x * width))
  peaks = @poles().map(pole => (pole, 1.0)) + [(narrow, height)]
  @expect_found(grid(-1.0, 1.0, 101).map(real) + zoom, peaks)
}

test "close samples that show a narrow peak count, however low it is" (survey: Survey) {
  set_time_limit(120s)
  survey.expect_narrow_peak(each(1.0, 0.02))
}

// Generated inputs found this. Three true poles seemed cheaper to remove than the spare one.
test "a spare pole can't hide behind several true ones" {
  Survey { seed: 24, orders: 9, sweeps: 1, noise: :slight, is_shuffled: false }.expect_narrow_peak(
    1.0
  )
}
