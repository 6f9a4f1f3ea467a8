// How a curve changes when its poles move a little. That gives a Gauss-Newton step toward the best
// poles, and an estimate of how much worse the curve would be without any one of them.
//
// Adding dⱼ to each support value gⱼ, and multiplying each weight by a uⱼ near 1, changes the curve
// r by about Σ ℓⱼ(z) (dⱼ + uⱼ (gⱼ - r(z))), which is linear in d and u. Scaling all of u changes
// nothing, so a last row asks that Σ uⱼ ℓⱼ(z) be 1 on average.

import ../numeric/columns { squared_distance }
import ../numeric/complex { Complex, one, zero }
import ../numeric/qr { Qr }
import ../numeric/roots { NoConvergence }
import ./barycentric { Barycentric }
import ./curve { Curve }
import ./poles { poles_of }
import ./reshape { without_poles }
import ./samples { Sample }

pub type Tangent {
  form: Barycentric,
  qr: Qr,

  // The coordinates of the best change, and how much it should lower the sum of squares.
  best: List<Complex>,
  pub readonly gain: F64,
}

pub fn Tangent.new(samples: [Sample], curve: Curve) -> Tangent {
  var qr = copy curve.qr, total = zero
  for j, cardinal in curve.cardinals {
    value = curve.form.support[j].value
    var column = List.filled_by(samples.size, i => {
      cardinal[i] * (value - samples[i].value + curve.misses[i])
    })

    var sum = zero
    for entry in cardinal { sum += entry }
    column.push(sum / F64(samples.size).sqrt())
    total += column[samples.size]
    qr.push(column)
  }

  best = qr.coordinates(curve.misses + [total])
  unchanged = qr.coordinates(List.filled(samples.size, zero) + [total])
  Tangent { form: curve.form, qr, best, gain: squared_distance(best, unchanged) }
}

// Returns the shape that's this share of the way to the best one.
pub fn Tangent.step(self, share: F64) -> Barycentric { @shape(@best, share) }

// The poles that `cost` and `without` know, which are the curve's before the step.
pub fn Tangent.poles(self) -> List<Complex> fails NoConvergence {
  poles_of(@form).map(pole => pole.location)
}

// Estimates how much the sum of squares would rise without these poles, once the rest had moved.
pub fn Tangent.cost(self, poles: [Complex]) -> F64 { squared_distance(@cancelling(poles), @best) }

// Returns the shape that `cost` has in mind.
pub fn Tangent.without(self, poles: [Complex]) -> Barycentric {
  without_poles(@shape(@cancelling(poles), 1.0), poles)
}

// Returns the best change after which the denominator and the numerator are both zero at each of
// these points, so that a pole there cancels.
fn Tangent.cancelling(self, poles: [Complex]) -> List<Complex> {
  var conditions = List<List<Complex>>()
  for pole in poles {
    nearest = @form.support.min_by(node => (node.point - pole).largest_part())
      else panic("there is a support point")

    // These are the terms wⱼ / (pole - zⱼ), scaled so that they're finite on a support point too.
    terms = List.filled_by(@form.support.size, j => {
      point = @form.support[j].point
      ratio = if point == nearest.point { one } else { (pole - nearest.point) / (pole - point) }
      (@form.weights[j] * ratio).conj()
    })

    conditions.push(List.filled(terms.size, zero) + terms)
    conditions.push(
      terms + List.filled_by(terms.size, j => {
        terms[j] * (@form.support[j].value - nearest.value).conj()
      })
    )
  }

  @qr.constrained(@best, conditions)
}

fn Tangent.shape(self, coordinates: [Complex], share: F64) -> Barycentric {
  factors = @qr.solution(coordinates).last_items(@form.weights.size)
  weights =
    List.filled_by(factors.size, j => { @form.weights[j] * (factors[j] * share + (1.0 - share)) })

  @form.with_weights(weights)
}
