// Moves, removes and adds a curve's poles, until it has just those that stand out from the noise.

import math
import ../numeric/complex { Complex }
import ../numeric/roots { NoConvergence }
import ./barycentric { Barycentric }
import ./curve { Curve }
import ./goal { Kind }
import ./noise { Gauge }
import ./poles { poles_of }
import ./samples { Sample, are_real }
import ./taming { tamed }
import ./tangent { Tangent }

pub data Refiner {
  samples: [Sample],
  gauge: Gauge,
  allowed: F64,       // The error that the tolerance allows.
  most_support: Int,  // At most a third of the samples, so that some are left to judge by.

  // Unless this is plain, each shape is tamed before it's tried.
  kind: Kind = :plain,
}

fn Refiner.curve(self, shape: Barycentric) -> Curve? { Curve(@samples, try tamed(shape, @kind)) }

// Returns the standard deviation of the noise. The misses overstate it while a curve still lacks
// part of the signal, and then the gauge limits it.
pub fn Refiner.noise(self, curve: Curve) -> F64 {
  min((curve.squares / @freedom(curve)).sqrt(), 3.0 * @gauge.roughness(curve.misses))
}

// Returns how many more samples there are than the curve has parameters. A mirrored one's are real,
// and count half.
fn Refiner.freedom(self, curve: Curve) -> F64 {
  parameters = F64(2 * curve.form.degree() + 1)
  F64(@samples.size) - if curve.form.is_mirrored { 0.5 * parameters } else { parameters }
}

// Returns the most that a pole or a pair could lower the sum of squares by fitting only noise. This
// is a test of the likelihood ratio. The largest of n normal errors has a square near 2 ln n, and
// the rest is a margin that noise very seldom passes.
fn Refiner.luck(self, curve: Curve) -> F64 {
  threshold = 2.0 * F64(@samples.size).ln() + 16.0
  @noise(curve).powi(2) * @freedom(curve) * ((threshold / @freedom(curve)).exp() - 1.0)
}

// Whether the samples call for the richer curve's extra poles. Those always have to gain more than
// luck would. Real noise is seldom as even as that test assumes, so unless they're what meets the
// tolerance, they also have to stand above the noise, and beat the luck of the place where they
// act.
fn Refiner.is_needed(self, richer: Curve, plainer: Curve) -> Bool {
  gain = plainer.squares - richer.squares
  if gain <= @luck(richer) { return false }
  if richer.worst_miss() <= @allowed < plainer.worst_miss() { return true }
  if richer.distance_to(plainer) <= 3.0 * @noise(richer) { return false }
  not gain <= min(richer.unevenness(plainer) * @luck(richer), @decisive_gain(richer))
}

// Noise of any kind can't account for this large a gain.
fn Refiner.decisive_gain(self, curve: Curve) -> F64 {
  max(10.0 * @luck(curve), @noise(curve).powi(2) * F64(@samples.size))
}

// A curve whose poles are where they fit best, and the tangent of the last step toward it.
type Settled { curve: Curve, tangent: Tangent }

// A good start settles in a step or two. A pole that only fits noise may wander for ever.
const max_steps = 20

fn Refiner.settled(self, take start: Curve) -> Settled {
  var curve = take start, steps = 0
  loop {
    tangent = @tangent(curve)

    // A gain this small would move the poles by less than the noise leaves in doubt.
    if not tangent.gain > 3.0 * @noise(curve).powi(2) { return Settled { curve, tangent } }
    next = @downhill(curve, tangent) else return Settled { curve, tangent }
    gain = curve.squares - next.squares
    curve = next
    steps += 1

    // After a step that promised and gained little, nothing is left that would change a decision.
    slight = max(0.5 * @luck(curve), 0.01 * @noise(curve).powi(2) * F64(@samples.size))
    is_done = gain < slight and tangent.gain < 2.0 * slight
    if is_done or steps == max_steps { return Settled { curve, tangent } }
  }
}

// A stable curve's step holds the poles that it would soon take across the axis, or they'd stop the
// others from settling.
fn Refiner.tangent(self, curve: Curve) -> Tangent fails NoConvergence {
  var tangent = Tangent(@samples, curve)
  if @kind is not :stable { return tangent }

  poles = tangent.poles()
  var held = List<Complex>()
  loop {
    stray = first_unstable(tangent) else break
    nearest =
      poles.min_by(pole => pole.distance_to(-stray.conj()) / (pole.abs() + stray.abs())) else break
    if held.has(nearest) { break }
    held.push(nearest)
    tangent.hold(held)
  }

  tangent
}

fn first_unstable(tangent: Tangent) -> Complex? fails NoConvergence {
  if not tangent.gain.is_finite() { return none }
  for share in [0.001, 0.01, 0.1] {
    if poles_of(tangent.step(share)).first_where(pole => pole.location.re > 0.0) is some(pole) {
      return pole.location
    }
  }

  none
}

// Takes the tangent's step, or a shorter one if that overshoots.
fn Refiner.downhill(self, curve: Curve, tangent: Tangent) -> Curve? {
  for share in [1.0, 0.3, 0.1, 0.03, 0.01] {
    next = @curve(tangent.step(share)) else continue
    if next.squares < curve.squares { return next }
  }

  none
}

// Returns the curve with its poles settled, and without those that aren't needed.
fn Refiner.pruned(self, take start: Curve) -> Curve fails NoConvergence {
  // Points that span hundreds of orders of magnitude overflow a curve, which is then of no use.
  if not start.squares.is_finite() { return start }

  var best = @settled(start)
  while @plainer(best) is some(next) { best = next }
  take best.curve
}

// This many samples are plenty to place poles and judge them.
const plenty = 2000

// Prunes a curve of this shape. With very many samples, it does that on a share of them.
pub fn Refiner.pruned_quickly(self, shape: Barycentric) -> Curve fails NoConvergence {
  few = thinned(@samples, shape) else return @pruned(Curve(@samples, shape))
  refiner = Refiner { ..self, samples: few, gauge: Gauge(few, shape.support.size) }
  Curve(@samples, refiner.pruned(Curve(few, shape)).form)
}

// Returns plenty of evenly spread samples, the support points, and for each pole up to a hundred of
// those that feel it most, so that no narrow peak is skipped. It's none if that would save little.
pub fn thinned(samples: [Sample], shape: Barycentric) -> List<Sample>? fails NoConvergence {
  count = max(plenty, 20 * shape.support.size)
  if samples.size <= 2 * count { return none }

  var shares = List.filled(samples.size, F64(count) / F64(samples.size))
  for pole in poles_of(shape) {
    pulls = samples.map(sample => 1.0 / (sample.point - pole.location).abs_squared())
    per_pull = 100.0 / math.sum(pulls)
    for i, pull in pulls { shares[i] += pull * per_pull }
  }

  for node in shape.support { shares[node.position_in(samples)] = 1.0 }

  var kept = List<Sample>(), due = 0.0
  for i, sample in samples {
    due += if shares[i] < 1.0 { shares[i] } else { 1.0 }
    if due >= 1.0 {
      kept.push(sample)
      due -= 1.0
    }
  }

  kept
}

// Returns a curve with fewer poles that's as good, if there is one. It tries the two cheapest
// removals, unless the tangent shows that they're hopeless. Any true pole can seem cheap when
// there's a spare one to take its place, so it also tries all that cost no more than luck.
fn Refiner.plainer(self, best: Settled) -> Settled? fails NoConvergence {
  hopeless = @decisive_gain(best.curve)
  priced = removals(best.tangent.poles(), are_real(@samples), best.curve.form.is_mirrored)
    .map(poles => (best.tangent.cost(poles), poles))
    .filter(((cost, _)) => cost <= hopeless)
    .sorted_by(((cost, _)) => cost)

  for rank, (cost, poles) in priced {
    if rank >= 2 and cost > @luck(best.curve) { break }
    trial = @settled(@curve(best.tangent.without(poles)) else continue)
    if not @is_needed(best.curve, trial.curve) { return trial }
  }

  none
}

// A real function can lose a conjugate pair, or have it merge into one real pole, but can't lose
// half of it.
fn removals(poles: [Complex], is_real: Bool, is_mirrored: Bool) -> List<List<Complex>> {
  var found = List<List<Complex>>()
  for pole in poles {
    if not (is_real or is_mirrored) or pole.im == 0.0 {
      found.push([pole])
    } else if pole.im > 0.0 {
      found.push(if is_mirrored { [pole] } else { [pole, pole.conj()] })
      found.push([Complex { re: pole.re }])
    }
  }

  found
}

// Returns a better curve, found by adding poles, or none if more would only fit noise. It looks two
// pairs ahead, since one missing resonance makes the noise seem louder, and that can hide another.
pub fn Refiner.richer(self, curve: Curve) -> Curve? fails NoConvergence {
  var trial = copy curve
  for pairs in 1..=2 {
    if trial.size() >= @most_support { break }
    trial = @settled(try trial.grown(@samples)).curve

    // Each pair has a chance of its own to gain by luck.
    gain = curve.squares - trial.squares
    if gain > F64(pairs) * @luck(trial) and @is_needed(trial, curve) {
      next = @pruned(trial)
      return if next.size() <= @most_support and @is_needed(next, curve) { next } else { none }
    }
  }

  none
}
