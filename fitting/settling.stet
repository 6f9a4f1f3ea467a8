// Moves a curve's poles to where they fit the samples best, by Gauss-Newton steps.

import ../numeric/roots { NoConvergence }
import ./curve { Curve }
import ./judge { Judge }
import ./restraint { Restraint, Unrestrained }
import ./samples { Sample }
import ./tangent { Tangent }

// A curve whose poles are where they fit best, and the tangent of the last step toward it.
pub data Settled { curve: Curve, tangent: Tangent }

// A good start settles in a step or two. A pole that only fits noise may wander for ever.
const max_steps = 20

pub fn settled(take start: Curve, judge: Judge) -> Curve fails NoConvergence {
  var restraint = Unrestrained {}
  settled_under(edit restraint, start, judge).curve
}

pub fn settled_under(edit restraint: any Restraint, take start: Curve, judge: Judge) -> Settled
    fails NoConvergence {
  var curve = take start, steps = 0
  loop {
    var tangent = Tangent(judge.samples, curve)
    restraint.steer(edit tangent, curve, judge)

    // A gain this small would move the poles by less than the noise leaves in doubt.
    if not tangent.gain > 3.0 * judge.noise(curve).powi(2) { return Settled { curve, tangent } }
    next = downhill(restraint, curve, tangent, judge.samples) else return Settled { curve, tangent }
    gain = curve.squares - next.squares
    curve = next
    steps += 1

    // After a step that promised and gained little, nothing is left that would change a decision.
    slight =
      max(0.5 * judge.luck(curve), 0.01 * judge.noise(curve).powi(2) * F64(judge.samples.size))
    is_done = gain < slight and tangent.gain < 2.0 * slight
    if is_done or steps == max_steps or restraint.is_spent() { return Settled { curve, tangent } }
  }
}

// Takes the tangent's step, or a shorter one if that overshoots.
fn downhill(restraint: any Restraint, curve: Curve, tangent: Tangent, samples: [Sample]) -> Curve? {
  for share in [1.0, 0.3, 0.1, 0.03, 0.01] {
    next = Curve(samples, restraint.admitted(tangent.step(share)) else continue)
    if next.squares < curve.squares { return next }
  }

  none
}
