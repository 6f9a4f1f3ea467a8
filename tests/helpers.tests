import aaa { Complex, Fit, Options }
import math { tau }
import random

pub const best_effort = Options { best_effort: true }

// A short search keeps a test of noisy samples quick, and can still have room for many false poles.
pub fn best_effort_up_to(max_support: Int) -> Options { Options { ..best_effort, max_support } }

pub fn real(re: F64) -> Complex { Complex { re } }

pub fn complex(re: F64, im: F64) -> Complex { Complex { re, im } }

// Returns evenly spaced points, including both ends.
pub fn grid(low: F64, high: F64, count: Size) -> List<F64> {
  List.filled_by(count, i => low + (high - low) * F64(i) / F64(count - 1))
}

// Returns the hundredths from -1 to 1. Rounding leaves number 130 just 5.6e-17 above 0.3.
pub fn plain_grid() -> List<F64> { List.filled_by(201, k => -1.0 + F64(k) / 100.0) }

pub fn unit_circle(count: Size) -> List<Complex> {
  List.filled_by(count, i => Complex.polar(1.0, tau * F64(i) / F64(count)))
}

pub fn runge(x: F64) -> F64 { 1.0 / (1.0 + 25.0 * x * x) }

// Adds normally distributed noise with this standard deviation.
pub fn noisy(values: [F64], deviation: F64, seed: Int) -> List<F64> {
  var rng = random.new(seed)
  values.map(value => value + deviation * rng.normal())
}

// The hundredths from 0 to 1.
pub fn unit_grid() -> List<F64> { List.filled_by(101, k => F64(k) / 100.0) }

pub fn rounded(z: Complex, decimals: Int) -> Complex {
  complex(z.re.round_to(decimals), z.im.round_to(decimals))
}

pub fn has_pole_near(fit: Fit, location: Complex, within: F64) -> Bool {
  fit.poles.any(pole => pole.location.distance_to(location) <= within)
}
