// Moves, removes and adds a curve's poles, until it has just those that stand out from the noise.

import math
import ../numeric/complex { Complex }
import ../numeric/roots { NoConvergence }
import ./barycentric { Barycentric }
import ./curve { Curve }
import ./judge { Judge }
import ./noise { Gauge, long }
import ./poles { places_of_poles, poles_of }
import ./samples { Sample, are_real }
import ./search { Search }
import ./tangent { Tangent }

// Keeps the poles of a curve from going where they mustn't, and may limit the work that's spent on
// them. Only the search for a fit that can be simulated needs one.
pub trait Restraint {
  // Returns the shape to try in place of this one, if there is any.
  admitted(self, shape: Barycentric) -> Barycentric?

  // May turn the step that the curve is about to take.
  steer(edit self, edit tangent: Tangent, curve: Curve, judge: Judge) fails NoConvergence

  // Once this is true, poles are left as they are.
  is_spent(self) -> Bool
}

// Lets the poles go anywhere, however long that takes.
pub data Unrestrained {}

pub Unrestrained is Restraint {
  fn admitted(self, shape: Barycentric) -> Barycentric? { shape }
  fn steer(edit self, edit _tangent: Tangent, _curve: Curve, _judge: Judge) {}
  fn is_spent(self) -> Bool { false }
}

// A curve whose poles are where they fit best, and the tangent of the last step toward it.
type Settled { curve: Curve, tangent: Tangent }

// A good start settles in a step or two. A pole that only fits noise may wander for ever.
const max_steps = 20

fn settled(take start: Curve, judge: Judge) -> Curve fails NoConvergence {
  var restraint = Unrestrained {}
  settled_under(edit restraint, start, judge).curve
}

fn settled_under(edit restraint: any Restraint, take start: Curve, judge: Judge) -> Settled
    fails NoConvergence {
  var curve = take start, steps = 0
  loop {
    var tangent = Tangent(judge.samples, curve)
    restraint.steer(edit tangent, curve, judge)

    // A gain this small would move the poles by less than the noise leaves in doubt.
    if not tangent.gain > 3.0 * judge.noise(curve).powi(2) { return Settled { curve, tangent } }
    next = downhill(restraint, curve, tangent, judge.samples) else return Settled { curve, tangent }
    gain = curve.squares - next.squares
    curve = next
    steps += 1

    // After a step that promised and gained little, nothing is left that would change a decision.
    slight =
      max(0.5 * judge.luck(curve), 0.01 * judge.noise(curve).powi(2) * F64(judge.samples.size))
    is_done = gain < slight and tangent.gain < 2.0 * slight
    if is_done or steps == max_steps or restraint.is_spent() { return Settled { curve, tangent } }
  }
}

// Takes the tangent's step, or a shorter one if that overshoots.
fn downhill(restraint: any Restraint, curve: Curve, tangent: Tangent, samples: [Sample]) -> Curve? {
  for share in [1.0, 0.3, 0.1, 0.03, 0.01] {
    next = Curve(samples, restraint.admitted(tangent.step(share)) else continue)
    if next.squares < curve.squares { return next }
  }

  none
}

// Returns the curve with its poles settled, and without those that aren't needed.
fn pruned(take start: Curve, judge: Judge) -> Curve fails NoConvergence {
  var restraint = Unrestrained {}
  pruned_under(edit restraint, start, judge)
}

fn pruned_under(edit restraint: any Restraint, take start: Curve, judge: Judge) -> Curve
    fails NoConvergence {
  // Points that span hundreds of orders of magnitude overflow a curve, which is then of no use.
  if not start.squares.is_finite() { return start }

  var best = settled_under(edit restraint, start, judge)
  while with_fewer_poles(edit restraint, best, judge) is some(next) { best = next }
  take best.curve
}

// This many samples are plenty to place poles and judge them.
const plenty = 2000

// Prunes a curve of this shape. With very many samples, it does that on a share of them.
pub fn pruned_quickly(shape: Barycentric, judge: Judge) -> Curve fails NoConvergence {
  var restraint = Unrestrained {}
  pruned_quickly_under(edit restraint, shape, judge)
}

pub fn pruned_quickly_under(
  edit restraint: any Restraint,
  shape: Barycentric,
  judge: Judge,
) -> Curve fails NoConvergence {
  samples = judge.samples
  few = thinned(samples, shape)
    else return pruned_under(edit restraint, Curve(samples, shape), judge)
  judge_of_few = Judge(few, shape.support.size, judge.allowed)
  Curve(samples, pruned_under(edit restraint, Curve(few, shape), judge_of_few).form)
}

// Returns plenty of evenly spread samples, the support points, and for each pole up to a hundred of
// those that feel it most, so that no narrow peak is skipped. It's none if that would save little.
pub fn thinned(samples: [Sample], shape: Barycentric) -> List<Sample>? fails NoConvergence {
  count = max(plenty, 20 * shape.support.size)
  if samples.size <= 2 * count { return none }

  var shares = List.filled(samples.size, F64(count) / F64(samples.size))
  for pole in poles_of(shape) {
    pulls = samples.map(sample => 1.0 / (sample.point - pole.location).abs_squared())
    per_pull = 100.0 / math.sum(pulls)
    for i, pull in pulls { shares[i] += pull * per_pull }
  }

  for node in shape.support { shares[node.position_in(samples)] = 1.0 }

  var kept = List<Sample>(), due = 0.0
  for i, sample in samples {
    due += if shares[i] < 1.0 { shares[i] } else { 1.0 }
    if due >= 1.0 {
      kept.push(sample)
      due -= 1.0
    }
  }

  kept
}

// Returns a curve with fewer poles that's as good, if there is one. It tries the two cheapest
// removals, unless the tangent shows that they're hopeless. Any true pole can seem cheap when
// there's a spare one to take its place, so it also tries all that cost no more than luck.
fn with_fewer_poles(edit restraint: any Restraint, best: Settled, judge: Judge) -> Settled?
    fails NoConvergence {
  hopeless = judge.decisive_gain(best.curve)
  priced = removals(best.tangent.poles(), are_real(judge.samples), best.curve.form.is_mirrored)
    .map(poles => (best.tangent.cost(poles), poles))
    .filter(((cost, _)) => cost <= hopeless)
    .sorted_by(((cost, _)) => cost)

  for rank, (cost, poles) in priced {
    if (rank >= 2 and cost > judge.luck(best.curve)) or restraint.is_spent() { break }
    shape = restraint.admitted(best.tangent.without(poles)) else continue
    trial = settled_under(edit restraint, Curve(judge.samples, shape), judge)
    if not judge.is_needed(best.curve, trial.curve) { return trial }
  }

  none
}

// A real function can lose a conjugate pair, or have it merge into one real pole, but can't lose
// half of it.
fn removals(poles: [Complex], is_real: Bool, is_mirrored: Bool) -> List<List<Complex>> {
  var found = List<List<Complex>>()
  for pole in poles {
    if not (is_real or is_mirrored) or pole.im == 0.0 {
      found.push([pole])
    } else if pole.im > 0.0 {
      found.push(if is_mirrored { [pole] } else { [pole, pole.conj()] })
      found.push([Complex { re: pole.re }])
    }
  }

  found
}

// Returns a better curve, found by adding poles, or none if more would only fit noise. It looks two
// pairs ahead, since one missing resonance makes the noise seem louder, and that can hide another.
pub fn with_more_poles(curve: Curve, judge: Judge, search: Search) -> Curve? fails NoConvergence {
  var trial = copy curve, was_refused = false
  for pairs in 1..=2 {
    if trial.size() >= search.most_support { break }
    trial = settled(try trial.grown(judge.samples), judge)

    // Once pruning has refused a pair, only meeting the tolerance earns it a second hearing.
    if was_refused and trial.worst_miss() > judge.allowed { break }

    // Each pair has a chance of its own to gain by luck.
    gain = curve.squares - trial.squares
    if gain > F64(pairs) * judge.luck(trial) and judge.is_needed(trial, curve) {
      if preferred(copy trial, curve, judge, search) is some(next) { return next }
      was_refused = true
    }
  }

  none
}

// A clear peak is this many times higher than the noise.
const clearance = 6.0

// Noise that drifts has humps that are smooth too, but hardly ever this far above their roughness.
const sure_clearance = 50.0

// Does the job of `with_more_poles` for a curve that lacks so many peaks that together they pass
// for noise, so that no one or two of them seem needed. All of them are added before any is judged.
pub fn with_clear_peaks(curve: Curve, judge: Judge, search: Search) -> Curve? fails NoConvergence {
  goal = search.goal
  var trial = copy curve
  while trial.form.degree() + 1 < search.most_support {
    next = settled(trial.grown(judge.samples) else break, judge)
    if not finds_signal(next, trial, judge, goal.tall) { break }

    // What a delay that's too long leaves looks like peaks, but no stable system has them.
    if goal.kind is :stable and count_unstable(next) > count_unstable(curve) + 3 { return none }

    // There's no use going on if, at this pace, the poles would run out before the peaks stood
    // clear.
    pairs_left = F64(search.most_support - next.form.degree()) / 2.0
    least_squares = next.squares - pairs_left * (trial.squares - next.squares)
    if not towers(next, curve, judge, least_squares) { return none }
    trial = next
  }

  if not towers(trial, curve, judge, trial.squares) { return none }
  preferred(trial, curve, judge, search)
}

// Whether what the richer curve added stands clear of misses that have this sum of squares. Noise
// that drifts has smooth humps too, but they don't.
fn towers(richer: Curve, plainer: Curve, judge: Judge, squares: F64) -> Bool {
  (richer.distance_to(plainer) / clearance).powi(2) > squares / judge.freedom(richer)
}

fn count_unstable(curve: Curve) -> Size fails NoConvergence {
  places_of_poles(curve.form).count(pole => pole.re > 0.0)
}

// Whether the richer curve seems to have taken up some signal, however much more it lacks.
fn finds_signal(richer: Curve, plainer: Curve, judge: Judge, tall: F64) -> Bool {
  gain = plainer.squares - richer.squares
  if not gain > 0.0 { return false }

  changes = List.filled_by(judge.samples.size, i => richer.misses[i].distance_to(plainer.misses[i]))
  height = richer.distance_to(plainer)

  // The hill that many peaks stand on gains a lot, though they make it seem rough.
  is_hill = height > tall and changes.count(change => change > 0.5 * height) > long
  if is_hill and gain > max(0.2 * plainer.squares, judge.luck(richer)) { return true }

  noise = Gauge.around_peak(changes, judge.samples).roughness(richer.misses)
  is_asked_for = 3.0 * noise < judge.allowed < 3.0 * height
  height > noise * if height > tall or is_asked_for { clearance } else { sure_clearance }
}

// Prunes a trial, and returns what's left if the samples prefer it to the curve that it grew from.
fn preferred(take trial: Curve, curve: Curve, judge: Judge, search: Search) -> Curve?
    fails NoConvergence {
  next = pruned(trial, judge)
  if next.size() <= search.most_support and judge.is_needed(next, curve) { next } else { none }
}
