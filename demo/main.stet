// Finds the resonances of a structure from a noisy measurement of its frequency response.

import aaa { Complex, Fit, Interval, Options }
import random

// The structure rings at 3 and at 7 radians a second.
fn response(frequency: F64) -> Complex { mode(frequency, 3.0, 0.1) + mode(frequency, 7.0, 0.3) }

fn mode(frequency: F64, natural: F64, damping: F64) -> Complex {
  1.0 / Complex { re: natural * natural - frequency * frequency, im: 2.0 * damping * frequency }
}

fn rounded(z: Complex) -> Complex { Complex { re: z.re.round_to(4), im: z.im.round_to(4) } }

fn report(title: Str, fit: Fit) {
  counts = "{fit.poles.size.with_noun("pole", "poles")}, {fit.flagged_poles().size} flagged"
  Console.print("{title}: {counts}, error {fit.error.to_fixed(6)}")
}

fn list_poles(fit: Fit) {
  for pole in fit.poles {
    warning = if pole.is_flagged { ", in the safe interval!" } else { "" }
    Console.print("  at {rounded(pole.location)}, strength {pole.strength().to_fixed(4)}{warning}")
  }
}

fn main() {
  var rng = random.new(1)
  points = List.filled_by(120, i => Complex { re: F64(i) / 12.0 })
  values = points.map(z => response(z.re) + Complex { re: rng.normal(), im: rng.normal() } * 1e-6)

  // This tolerance is below the noise, so the best that can be done is to stop at the noise.
  options = Options { safe: Interval { low: 0.0, high: 10.0 }, best_effort: true }
  report("Without cleanup", aaa.fit(points, values, 1e-9, Options { ..options, cleanup: false }))
  fit = aaa.fit(points, values, 1e-9, options)
  report("With cleanup", fit)
  list_poles(fit)
  Console.print(
    "  at 5 the fit is {rounded(fit.at(Complex(5.0)))}, and the truth {rounded(response(5.0))}"
  )

  // Without damping, the response blows up between two of the samples.
  frequencies = points.map(z => z.re)
  undamped = aaa.fit_real(frequencies, frequencies.map(x => 1.0 / (10.0 - x * x)), 1e-12, options)
  report("Undamped", undamped)
  list_poles(undamped)
}
