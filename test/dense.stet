// Fits 100,000 samples of a rounded response, which is enough for cleanup to thin them. One
// resonance is so narrow that an even share of the samples would skip it.

import aaa { Complex, Options }

fn main() -> u8 {
  // These are the poles and their strengths.
  wanted: List<(Complex, F64)> = [
    (Complex { re: 0.3, im: 0.02 }, 0.02),
    (Complex { re: 0.61234, im: 2e-5 }, 2e-8),
  ]
  points = List.filled_by(100_000, i => Complex { re: F64(i) / 100_000.0 })
  values = points.map(z => {
    var sum = Complex { re: 0.0 }
    for (pole, strength) in wanted { sum += strength / (z - pole) }
    Complex { re: sum.re.round_to(5), im: sum.im.round_to(5) }
  })

  fit = aaa.fit(points, values, 3e-5, Options { max_support: 12 })
  has_each = wanted.all(((location, _)) => {
    fit.poles.any(pole => pole.location.distance_to(location) < 1e-5)
  })

  if fit.poles.size == wanted.size and has_each { return 0 }
  Log.line("expected just the two true poles, and got {fit.poles.size}")
  1
}
