// Gives fit_system delays that are wrong, and expects to hear of a hopeless one in seconds.

import aaa { Complex, ToleranceMissed }
import random

data Sweep { frequencies: List<F64>, values: List<Complex>, tolerance: F64 }

const cable = 5e-9

fn filter_behind_cable(count: Size, corner: F64, damping: F64, tolerance: F64) -> Sweep {
  frequencies = List.filled_by(count, k => F64(k + 1) * 1e8)
  values = frequencies.map(frequency => {
    s = Complex { re: 0.0, im: frequency }
    mode = corner * corner / (s * s + s * (2.0 * damping * corner) + corner * corner)
    Complex.polar(1.0, -cable * frequency) * (corner / (s + corner)) * mode
  })

  Sweep { frequencies, values, tolerance }
}

// It's none if the tolerance is missed.
fn Sweep.count_poles(self, delay: F64) -> Size? {
  fit = aaa.fit_system(@frequencies, @values, @tolerance, delay: delay) catch ToleranceMissed(_) {
    return none
  }

  fit.poles.size
}

fn Sweep.is_refused_within(self, limit: Duration, delay: F64) -> Bool {
  start = Clock.monotonic()
  is_refused = @count_poles(delay) is none
  took = Clock.monotonic() - start
  if is_refused and took <= limit { return true }

  Log.line("a delay of {delay} was {if is_refused { "refused" } else { "fitted" }} after {took}")
  false
}

fn refuses_drawn_delay(seed: Int, limit: Duration) -> Bool {
  var rng = random.new(seed)
  count = rng.between(200, 600)
  corner = F64(count) * 1e8 * (0.2 + 0.6 * rng.float())
  var sweep = filter_behind_cable(count, corner, 0.02 + 0.5 * rng.float(), 1e-8)
  if seed % 2 == 1 {
    for edit value in sweep.values {
      value += Complex { re: rng.normal(), im: rng.normal() } * 1e-4
    }

    sweep.tolerance = 1e-3
  }

  sweep.is_refused_within(limit, cable * (1.5 + 2.0 * rng.float()))
}

// Each of these has unstable poles at first, and takes several rounds to find stable ones.
fn fits_slight_excess() -> Bool {
  [(1e-11, 1e-6), (2e-11, 1e-4), (4e-11, 1e-2)].all(((excess, tolerance)) => {
    if filter_behind_cable(1000, 5e10, 0.5, tolerance).count_poles(cable + excess) is not none {
      return true
    }

    Log.line("no stable fit was found for a delay that's too long by {excess}")
    false
  })
}

fn main() -> u8 {
  sweep = filter_behind_cable(1000, 5e10, 0.5, 1e-10)
  start = Clock.monotonic()
  if sweep.count_poles(cable) != 3 or sweep.count_poles(0.0) is none {
    Log.line("expected three poles with the right delay, and a stable fit with none")
    return 1
  }

  // Those two take about a second, so a slow or busy machine gets longer.
  limit = max(10s, (Clock.monotonic() - start) * 10)
  is_quick = sweep.is_refused_within(limit, 2.0 * cable)
    and not List.filled_by(6, seed => refuses_drawn_delay(seed, limit)).has(false)
  if is_quick and fits_slight_excess() { 0 } else { 1 }
}
