// Fits a noisy sweep of 100,000 samples as a system, alone and behind a delay.

import aaa { Complex }
import random

fn mode(s: Complex, natural: F64, damping: F64) -> Complex {
  natural * natural / (s * s + s * (2.0 * damping * natural) + natural * natural)
}

fn is_found(delay: F64) -> Bool {
  var rng = random.new(1)
  frequencies = List.filled_by(100_000, i => F64(i) / 1000.0)
  values = frequencies.map(frequency => {
    s = Complex { re: 0.0, im: frequency }
    noise = Complex { re: rng.normal(), im: rng.normal() } * 0.05
    response = mode(s, 10.0, 0.02) + mode(s, 55.0, 0.01) + 30.0 / (s + 3.0)
    Complex.polar(1.0, -frequency * delay) * response + noise
  })

  fit = aaa.fit_system(frequencies, values, 0.01, delay: delay)
  found = fit.modes().map(each_mode => each_mode.natural_frequency.round_to(1))
  if fit.poles.size == 5 and found == [10.0, 55.0] { return true }

  Log.line("expected five poles with modes at 10 and 55, and got {fit.poles.size} with {found}")
  Log.line("the delay was {delay}")
  false
}

fn main() -> u8 {
  if is_found(0.0) and is_found(5.0) { 0 } else { 1 }
}
