// Adds the poles that a curve lacks, a pair or two at a time.

import ../numeric/roots { NoConvergence }
import ./curve { Curve }
import ./judge { Judge }
import ./pruning { pruned }
import ./search { Search }
import ./settling { settled }

// Returns a better curve, found by adding poles, or none if more would only fit noise. It looks two
// pairs ahead, since one missing resonance makes the noise seem louder, and that can hide another.
pub fn with_more_poles(curve: Curve, judge: Judge, search: Search) -> Curve? fails NoConvergence {
  var trial = copy curve, was_refused = false
  for pairs in 1..=2 {
    if trial.size() >= search.most_support { break }
    trial = settled(try trial.grown(judge.samples), judge)

    // Once pruning has refused a pair, only meeting the tolerance earns it a second hearing.
    if was_refused and trial.worst_miss() > judge.allowed { break }

    // Each pair has a chance of its own to gain by luck.
    gain = curve.squares - trial.squares
    if gain > F64(pairs) * judge.luck(trial) and judge.is_needed(trial, curve) {
      if preferred(copy trial, curve, judge, search) is some(next) { return next }
      was_refused = true
    }
  }

  none
}

// Prunes a trial, and returns what's left if the samples prefer it to the curve that it grew from.
pub fn preferred(take trial: Curve, curve: Curve, judge: Judge, search: Search) -> Curve?
    fails NoConvergence {
  next = pruned(trial, judge)
  if next.size() <= search.most_support and judge.is_needed(next, curve) { next } else { none }
}
