// Restrains a system's curve while least squares moves its poles. Each shape is tamed before it's
// tried, and if the system has to be stable, each step is steered away from the imaginary axis.
//
// Steering may get nowhere, so its work is limited. The work is counted and not timed, so that a
// fit doesn't depend on the machine.

import math
import ../numeric/complex { Complex }
import ../numeric/roots { NoConvergence }
import ./barycentric { Barycentric }
import ./curve { Curve }
import ./goal { Kind }
import ./judge { Judge }
import ./poles { places_of_poles }
import ./restraint { Restraint }
import ./taming { tamed }
import ./tangent { Tangent }

// Work is in units of about a nanosecond.
pub type Stabilizer { kind: Kind, work_left: F64 }

// With many poles, steering could take many minutes. This is several seconds' work.
const most_work = 7e9

// A curve that stays far off is all but hopeless, so it uses up the work this much sooner.
const far_off_price = 8.0

pub fn Stabilizer.new(kind: Kind) -> Stabilizer { Stabilizer { kind, work_left: most_work } }

pub Stabilizer is Restraint {
  fn admitted(self, shape: Barycentric) -> Barycentric? { tamed(shape, @kind) }

  // The step holds the poles that it would soon take across the axis, or they'd stop the others
  // from settling.
  fn steer(edit self, edit tangent: Tangent, curve: Curve, judge: Judge) fails NoConvergence {
    if @kind is not :stable { return }

    poles = tangent.poles()
    price = if is_far_off(curve, judge) { far_off_price } else { 1.0 }
    @work_left -= price * step_work(judge.samples.size, curve.form.degree())
    var held = List<Complex>()
    while not @is_spent() {
      @work_left -= price * roots_work(curve.form.degree())
      stray = first_unstable(tangent) else break
      nearest = poles.min_by(pole => pole.distance_to(-stray.conj()) / (pole.abs() + stray.abs()))
        else break
      if held.has(nearest) { break }
      held.push(nearest)
      tangent.hold(held)
    }
  }

  fn is_spent(self) -> Bool { @work_left <= 0.0 }
}

// The work of one least-squares step, with this many samples and poles.
fn step_work(samples: Size, poles: Int) -> F64 { 4.0 * F64(samples) * F64(poles).powi(2) }

// The work of finding which of this many poles a step would make unstable.
fn roots_work(poles: Int) -> F64 { 1400.0 * F64(poles).powi(2) }

// Whether the curve misses much of the signal, and the tolerance too.
fn is_far_off(curve: Curve, judge: Judge) -> Bool {
  signal = math.sum_of(judge.samples, sample => sample.value.abs_squared())
  curve.squares > 0.1 * signal and judge.usual_miss(curve) > judge.allowed
}

fn first_unstable(tangent: Tangent) -> Complex? fails NoConvergence {
  if not tangent.gain.is_finite() { return none }
  for share in [0.001, 0.01, 0.1] {
    if places_of_poles(tangent.step(share)).first_where(pole => pole.re > 0.0) is some(pole) {
      return pole
    }
  }

  none
}
