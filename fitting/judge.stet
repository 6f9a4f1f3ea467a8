// Tells whether the samples call for a curve's poles, or whether noise could account for what those
// gain.

import ./curve { Curve }
import ./noise { Gauge }
import ./samples { Sample }

pub type Judge {
  pub readonly samples: [Sample],
  pub readonly gauge: Gauge,
  pub readonly allowed: F64,  // The error that counts as meeting the tolerance.
}

// Every least-squares refit begins here. The judge is for curves with about this many support
// points.
pub fn Judge.new(samples: [Sample], support_count: Size, allowed: F64) -> Judge {
  Judge { samples, gauge: Gauge(samples, support_count), allowed }
}

// Returns the standard deviation of the noise. The misses overstate it while a curve still lacks
// part of the signal, and then the gauge limits it.
pub fn Judge.noise(self, curve: Curve) -> F64 {
  min(@usual_miss(curve), 3.0 * @gauge.roughness(curve.misses))
}

pub fn Judge.usual_miss(self, curve: Curve) -> F64 { (curve.squares / @freedom(curve)).sqrt() }

// Returns how many more samples there are than the curve has parameters. A mirrored one's are real,
// and count half.
pub fn Judge.freedom(self, curve: Curve) -> F64 {
  parameters = F64(2 * curve.form.degree() + 1)
  F64(@samples.size) - if curve.form.is_mirrored { 0.5 * parameters } else { parameters }
}

// Returns the most that a pole or a pair could lower the sum of squares by fitting only noise. This
// is a test of the likelihood ratio. The largest of n normal errors has a square near 2 ln n, and
// the rest is a margin that noise very seldom passes.
pub fn Judge.luck(self, curve: Curve) -> F64 {
  threshold = 2.0 * F64(@samples.size).ln() + 16.0
  @noise(curve).powi(2) * @freedom(curve) * ((threshold / @freedom(curve)).exp() - 1.0)
}

// Whether the samples call for the richer curve's extra poles. Those always have to gain more than
// luck would. Real noise is seldom as even as that test assumes, so unless they're what meets the
// tolerance, they also have to stand above the noise, and beat the luck of the place where they
// act.
pub fn Judge.is_needed(self, richer: Curve, plainer: Curve) -> Bool {
  gain = plainer.squares - richer.squares
  if gain <= @luck(richer) { return false }
  if richer.worst_miss() <= @allowed < plainer.worst_miss() { return true }
  if richer.distance_to(plainer) <= 3.0 * @noise(richer) { return false }
  not gain <= min(richer.unevenness(plainer) * @luck(richer), @decisive_gain(richer))
}

// Noise of any kind can't account for this large a gain.
pub fn Judge.decisive_gain(self, curve: Curve) -> F64 {
  max(10.0 * @luck(curve), @noise(curve).powi(2) * F64(@samples.size))
}
