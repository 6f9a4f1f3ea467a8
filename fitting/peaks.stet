// Does the job of growing.stet for a curve that lacks so many peaks that together they pass for
// noise, so that no one or two of them seem needed. All of them are added before any is judged.

import ../numeric/roots { NoConvergence }
import ./curve { Curve }
import ./growing { preferred }
import ./judge { Judge }
import ./noise { Gauge }
import ./poles { places_of_poles }
import ./search { Search }
import ./settling { settled }

// A clear peak is this many times higher than the noise.
const clearance = 6.0

// Noise that drifts has humps that are smooth too, but hardly ever this far above their roughness.
const sure_clearance = 50.0

// A rise that no more than this many samples see at half of its height may be a run of noise, or
// glitches. A wider one is a hill.
const widest_spike = 8

// Returns a better curve, found by adding every clear peak, or none if they don't stand out.
pub fn with_clear_peaks(curve: Curve, judge: Judge, search: Search) -> Curve? fails NoConvergence {
  goal = search.goal
  var trial = copy curve
  while trial.form.degree() + 1 < search.most_support {
    next = settled(trial.grown(judge.samples) else break, judge)
    if not finds_signal(next, trial, judge, goal.tall) { break }

    // What a delay that's too long leaves looks like peaks, but no stable system has them.
    if goal.kind is :stable and count_unstable(next) > count_unstable(curve) + 3 { return none }

    // There's no use going on if, at this pace, the poles would run out before the peaks stood
    // clear.
    pairs_left = F64(search.most_support - next.form.degree()) / 2.0
    least_squares = next.squares - pairs_left * (trial.squares - next.squares)
    if not towers(next, curve, judge, least_squares) { return none }
    trial = next
  }

  if not towers(trial, curve, judge, trial.squares) { return none }
  preferred(trial, curve, judge, search)
}

// Whether what the richer curve added stands clear of misses that have this sum of squares. Noise
// that drifts has smooth humps too, but they don't.
fn towers(richer: Curve, plainer: Curve, judge: Judge, squares: F64) -> Bool {
  (richer.distance_to(plainer) / clearance).powi(2) > squares / judge.freedom(richer)
}

fn count_unstable(curve: Curve) -> Size fails NoConvergence {
  places_of_poles(curve.form).count(pole => pole.re > 0.0)
}

// Whether the richer curve seems to have taken up some signal, however much more it lacks.
fn finds_signal(richer: Curve, plainer: Curve, judge: Judge, tall: F64) -> Bool {
  gain = plainer.squares - richer.squares
  if not gain > 0.0 { return false }

  changes = List.filled_by(judge.samples.size, i => richer.misses[i].distance_to(plainer.misses[i]))
  height = richer.distance_to(plainer)

  // The hill that many peaks stand on gains a lot, though they make it seem rough.
  is_hill = height > tall and changes.count(change => change > 0.5 * height) > widest_spike
  if is_hill and gain > max(0.2 * plainer.squares, judge.luck(richer)) { return true }

  noise = Gauge.around_peak(changes, judge.samples).roughness(richer.misses)
  is_asked_for = 3.0 * noise < judge.allowed < 3.0 * height
  height > noise * if height > tall or is_asked_for { clearance } else { sure_clearance }
}
