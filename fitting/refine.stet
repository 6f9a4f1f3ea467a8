// Moves, removes and adds a curve's poles, until it has just those that stand out from the noise.

import math
import ../numeric/complex { Complex }
import ../numeric/roots { NoConvergence }
import ./barycentric { Barycentric }
import ./curve { Curve }
import ./effort { Effort, roots_work, step_work }
import ./goal { Goal, Kind }
import ./judge { Judge }
import ./noise { Gauge, long }
import ./poles { places_of_poles, poles_of }
import ./samples { Sample, are_real }
import ./taming { tamed }
import ./tangent { Tangent }

pub data Refiner {
  judge: Judge,
  most_support: Int,  // At most a third of the samples, so that some are left to judge by.

  // Unless this is plain, each shape is tamed before it's tried.
  kind: Kind = :plain,

  // Keeping curves stable spends this. Once it's gone, poles are left as they are.
  effort: Effort = Effort {},
}

fn Refiner.curve(self, shape: Barycentric) -> Curve? {
  Curve(@judge.samples, try tamed(shape, @kind))
}

// A curve whose poles are where they fit best, and the tangent of the last step toward it.
type Settled { curve: Curve, tangent: Tangent }

// A good start settles in a step or two. A pole that only fits noise may wander for ever.
const max_steps = 20

fn Refiner.settled(edit self, take start: Curve) -> Settled {
  var curve = take start, steps = 0
  loop {
    tangent = @tangent(curve)

    // A gain this small would move the poles by less than the noise leaves in doubt.
    if not tangent.gain > 3.0 * @judge.noise(curve).powi(2) { return Settled { curve, tangent } }
    next = @downhill(curve, tangent) else return Settled { curve, tangent }
    gain = curve.squares - next.squares
    curve = next
    steps += 1

    // After a step that promised and gained little, nothing is left that would change a decision.
    slight =
      max(0.5 * @judge.luck(curve), 0.01 * @judge.noise(curve).powi(2) * F64(@judge.samples.size))
    is_done = gain < slight and tangent.gain < 2.0 * slight
    if is_done or steps == max_steps or @effort.is_spent() { return Settled { curve, tangent } }
  }
}

// A stable curve that stays far off is all but hopeless, so it uses up the effort this much sooner.
const far_off_price = 8.0

// A stable curve's step holds the poles that it would soon take across the axis, or they'd stop the
// others from settling.
fn Refiner.tangent(edit self, curve: Curve) -> Tangent fails NoConvergence {
  var tangent = Tangent(@judge.samples, curve)
  if @kind is not :stable { return tangent }

  poles = tangent.poles()
  price = if @is_far_off(curve) { far_off_price } else { 1.0 }
  @effort.spend(price * step_work(@judge.samples.size, curve.form.degree()))
  var held = List<Complex>()
  while not @effort.is_spent() {
    @effort.spend(price * roots_work(curve.form.degree()))
    stray = first_unstable(tangent) else break
    nearest =
      poles.min_by(pole => pole.distance_to(-stray.conj()) / (pole.abs() + stray.abs())) else break
    if held.has(nearest) { break }
    held.push(nearest)
    tangent.hold(held)
  }

  tangent
}

// Whether the curve misses much of the signal, and the tolerance too.
fn Refiner.is_far_off(self, curve: Curve) -> Bool {
  signal = math.sum_of(@judge.samples, sample => sample.value.abs_squared())
  curve.squares > 0.1 * signal and @judge.usual_miss(curve) > @judge.allowed
}

fn first_unstable(tangent: Tangent) -> Complex? fails NoConvergence {
  if not tangent.gain.is_finite() { return none }
  for share in [0.001, 0.01, 0.1] {
    if places_of_poles(tangent.step(share)).first_where(pole => pole.re > 0.0) is some(pole) {
      return pole
    }
  }

  none
}

// Takes the tangent's step, or a shorter one if that overshoots.
fn Refiner.downhill(self, curve: Curve, tangent: Tangent) -> Curve? {
  for share in [1.0, 0.3, 0.1, 0.03, 0.01] {
    next = @curve(tangent.step(share)) else continue
    if next.squares < curve.squares { return next }
  }

  none
}

// Returns the curve with its poles settled, and without those that aren't needed.
fn Refiner.pruned(edit self, take start: Curve) -> Curve fails NoConvergence {
  // Points that span hundreds of orders of magnitude overflow a curve, which is then of no use.
  if not start.squares.is_finite() { return start }

  var best = @settled(start)
  while @plainer(best) is some(next) { best = next }
  take best.curve
}

// This many samples are plenty to place poles and judge them.
const plenty = 2000

// Prunes a curve of this shape. With very many samples, it does that on a share of them.
pub fn Refiner.pruned_quickly(edit self, shape: Barycentric) -> Curve fails NoConvergence {
  few = thinned(@judge.samples, shape) else return @pruned(Curve(@judge.samples, shape))
  var refiner = Refiner { ..self, judge: Judge(few, shape.support.size, @judge.allowed) }
  curve = refiner.pruned(Curve(few, shape))
  @effort = refiner.effort
  Curve(@judge.samples, curve.form)
}

// Returns plenty of evenly spread samples, the support points, and for each pole up to a hundred of
// those that feel it most, so that no narrow peak is skipped. It's none if that would save little.
pub fn thinned(samples: [Sample], shape: Barycentric) -> List<Sample>? fails NoConvergence {
  count = max(plenty, 20 * shape.support.size)
  if samples.size <= 2 * count { return none }

  var shares = List.filled(samples.size, F64(count) / F64(samples.size))
  for pole in poles_of(shape) {
    pulls = samples.map(sample => 1.0 / (sample.point - pole.location).abs_squared())
    per_pull = 100.0 / math.sum(pulls)
    for i, pull in pulls { shares[i] += pull * per_pull }
  }

  for node in shape.support { shares[node.position_in(samples)] = 1.0 }

  var kept = List<Sample>(), due = 0.0
  for i, sample in samples {
    due += if shares[i] < 1.0 { shares[i] } else { 1.0 }
    if due >= 1.0 {
      kept.push(sample)
      due -= 1.0
    }
  }

  kept
}

// Returns a curve with fewer poles that's as good, if there is one. It tries the two cheapest
// removals, unless the tangent shows that they're hopeless. Any true pole can seem cheap when
// there's a spare one to take its place, so it also tries all that cost no more than luck.
fn Refiner.plainer(edit self, best: Settled) -> Settled? fails NoConvergence {
  hopeless = @judge.decisive_gain(best.curve)
  priced = removals(best.tangent.poles(), are_real(@judge.samples), best.curve.form.is_mirrored)
    .map(poles => (best.tangent.cost(poles), poles))
    .filter(((cost, _)) => cost <= hopeless)
    .sorted_by(((cost, _)) => cost)

  for rank, (cost, poles) in priced {
    if (rank >= 2 and cost > @judge.luck(best.curve)) or @effort.is_spent() { break }
    trial = @settled(@curve(best.tangent.without(poles)) else continue)
    if not @judge.is_needed(best.curve, trial.curve) { return trial }
  }

  none
}

// A real function can lose a conjugate pair, or have it merge into one real pole, but can't lose
// half of it.
fn removals(poles: [Complex], is_real: Bool, is_mirrored: Bool) -> List<List<Complex>> {
  var found = List<List<Complex>>()
  for pole in poles {
    if not (is_real or is_mirrored) or pole.im == 0.0 {
      found.push([pole])
    } else if pole.im > 0.0 {
      found.push(if is_mirrored { [pole] } else { [pole, pole.conj()] })
      found.push([Complex { re: pole.re }])
    }
  }

  found
}

// Returns a better curve, found by adding poles, or none if more would only fit noise. It looks two
// pairs ahead, since one missing resonance makes the noise seem louder, and that can hide another.
pub fn Refiner.richer(edit self, curve: Curve) -> Curve? fails NoConvergence {
  var trial = copy curve, was_refused = false
  for pairs in 1..=2 {
    if trial.size() >= @most_support { break }
    trial = @settled(try trial.grown(@judge.samples)).curve

    // Once pruning has refused a pair, only meeting the tolerance earns it a second hearing.
    if was_refused and trial.worst_miss() > @judge.allowed { break }

    // Each pair has a chance of its own to gain by luck.
    gain = curve.squares - trial.squares
    if gain > F64(pairs) * @judge.luck(trial) and @judge.is_needed(trial, curve) {
      if @judged(copy trial, curve) is some(next) { return next }
      was_refused = true
    }
  }

  none
}

// A clear peak is this many times higher than the noise.
const clearance = 6.0

// Noise that drifts has humps that are smooth too, but hardly ever this far above their roughness.
const sure_clearance = 50.0

// Does the job of `richer` for a curve that lacks so many peaks that together they pass for noise,
// so that no one or two of them seem needed. All of them are added before any is judged.
pub fn Refiner.with_clear_peaks(edit self, curve: Curve, goal: Goal) -> Curve? fails NoConvergence {
  var trial = copy curve
  while trial.form.degree() + 1 < @most_support {
    next = @settled(trial.grown(@judge.samples) else break).curve
    if not @finds_signal(next, trial, goal.tall) { break }

    // What a delay that's too long leaves looks like peaks, but no stable system has them.
    if goal.kind is :stable and count_unstable(next) > count_unstable(curve) + 3 { return none }

    // There's no use going on if, at this pace, the poles would run out before the peaks stood
    // clear.
    pairs_left = F64(@most_support - next.form.degree()) / 2.0
    least_squares = next.squares - pairs_left * (trial.squares - next.squares)
    if not @towers(next, curve, least_squares) { return none }
    trial = next
  }

  if @towers(trial, curve, trial.squares) { @judged(trial, curve) } else { none }
}

// Whether what the richer curve added stands clear of misses that have this sum of squares. Noise
// that drifts has smooth humps too, but they don't.
fn Refiner.towers(self, richer: Curve, plainer: Curve, squares: F64) -> Bool {
  (richer.distance_to(plainer) / clearance).powi(2) > squares / @judge.freedom(richer)
}

fn count_unstable(curve: Curve) -> Size fails NoConvergence {
  places_of_poles(curve.form).count(pole => pole.re > 0.0)
}

// Whether the richer curve seems to have taken up some signal, however much more it lacks.
fn Refiner.finds_signal(self, richer: Curve, plainer: Curve, tall: F64) -> Bool {
  gain = plainer.squares - richer.squares
  if not gain > 0.0 { return false }

  changes =
    List.filled_by(@judge.samples.size, i => richer.misses[i].distance_to(plainer.misses[i]))
  height = richer.distance_to(plainer)

  // The hill that many peaks stand on gains a lot, though they make it seem rough.
  is_hill = height > tall and changes.count(change => change > 0.5 * height) > long
  if is_hill and gain > max(0.2 * plainer.squares, @judge.luck(richer)) { return true }

  noise = Gauge.around_peak(changes, @judge.samples).roughness(richer.misses)
  is_asked_for = 3.0 * noise < @judge.allowed < 3.0 * height
  height > noise * if height > tall or is_asked_for { clearance } else { sure_clearance }
}

// Prunes a trial, and returns what's left if the samples prefer it to the curve that it grew from.
fn Refiner.judged(edit self, take trial: Curve, curve: Curve) -> Curve? fails NoConvergence {
  next = @pruned(trial)
  if next.size() <= @most_support and @judge.is_needed(next, curve) { next } else { none }
}
