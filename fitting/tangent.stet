// How a curve changes when its poles move a little. That gives a Gauss-Newton step toward the best
// poles, and an estimate of how much worse the curve would be without any one of them.
//
// Adding dⱼ to each support value gⱼ, and multiplying each weight by a uⱼ near 1, changes the curve
// r by about Σ ℓⱼ(z) (dⱼ + uⱼ (gⱼ - r(z))), which is linear in d and u. Scaling all of u changes
// nothing, so a last row asks that Σ uⱼ ℓⱼ(z) be 1 on average.

import ../numeric/columns { squared_distance }
import ../numeric/complex { Complex, one, zero }
import ../numeric/qr { Qr }
import ../numeric/roots { NoConvergence }
import ./barycentric { Barycentric }
import ./curve { Curve }
import ./mirror { node_columns, node_unknowns, terms_of }
import ./poles { places_of_poles }
import ./reshape { without_poles }
import ./samples { Sample }

pub type Tangent {
  form: Barycentric,
  qr: Qr,

  // The coordinates of the best change, and how much it should lower the sum of squares.
  best: List<Complex>,
  best_gain: F64,

  // The same for the step, which differs if some poles are held.
  aim: List<Complex>,
  pub readonly gain: F64,
}

pub fn Tangent.new(samples: [Sample], curve: Curve) -> Tangent {
  var total = zero
  averages = curve.cardinals.map(cardinal => {
    var sum = zero
    for entry in cardinal { sum += entry }
    sum / F64(samples.size).sqrt()
  })

  for average in averages { total += average }

  terms = terms_of(curve.form)
  var qr = copy curve.qr
  for j in 0..curve.form.node_count() {
    var columns = node_columns(curve.form, j, k => {
      (cardinal, value) = (curve.cardinals[k][..], terms[k].value)
      List.filled_by(samples.size, i => cardinal[i] * (value - samples[i].value + curve.misses[i]))
        + [averages[k]]
    })

    // Only a real factor can scale a mirrored form's weights, so the last row is one equation.
    if curve.form.is_mirrored {
      for edit column in columns { column[samples.size].im = 0.0 }
    }

    for column in take columns { qr.push(column) }
  }

  best = qr.coordinates(curve.misses + [total])
  unchanged = qr.coordinates(List.filled(samples.size, zero) + [total])
  gain = squared_distance(best, unchanged)
  Tangent { form: curve.form, qr, best, best_gain: gain, aim: best, gain }
}

// Returns the shape that's this share of the way to the best one.
pub fn Tangent.step(self, share: F64) -> Barycentric { @shape(@aim, share) }

// The poles that `cost` and `without` know, which are the curve's before the step.
pub fn Tangent.poles(self) -> List<Complex> fails NoConvergence { places_of_poles(@form) }

// Estimates how much the sum of squares would rise without these poles, once the rest had moved.
pub fn Tangent.cost(self, poles: [Complex]) -> F64 { squared_distance(@cancelling(poles), @best) }

// Returns the shape that `cost` has in mind.
pub fn Tangent.without(self, poles: [Complex]) -> Barycentric {
  without_poles(@shape(@cancelling(poles), 1.0), poles)
}

// Returns the best change after which the denominator and the numerator are both zero at each of
// these points, so that a pole there cancels.
fn Tangent.cancelling(self, poles: [Complex]) -> List<Complex> {
  terms = terms_of(@form)
  var conditions = List<List<Complex>>()
  for pole in poles {
    (sizes, value) = (@terms_at(pole), @nearest(pole).value)
    changes = List.filled_by(terms.size, k => sizes[k] * (terms[k].value - value).conj())
    conditions += @conditions(pole, List.filled(terms.size, zero), sizes)
    conditions += @conditions(pole, sizes, changes)
  }

  @qr.constrained(@best, conditions)
}

fn Tangent.nearest(self, pole: Complex) -> Sample {
  @form.support.min_by(node => (node.point - pole).largest_part())
    else panic("there is a support point")
}

// Returns the conjugates of wⱼ / (pole - zⱼ), scaled so that they're finite on a support point too.
fn Tangent.terms_at(self, pole: Complex) -> List<Complex> {
  nearest = @nearest(pole).point
  offset = pole - nearest
  unit = if @form.is_mirrored { Complex { re: offset.abs() } } else { offset }
  terms_of(@form).map(term => {
    is_unit = term.point == nearest and unit == offset
    (term.weight * if is_unit { one } else { term.share(unit, pole) }).conj()
  })
}

// Turns a mirrored form's step so that it leaves the real parts of these poles as they are. A pole
// moves by the change in the denominator there, over the denominator's slope.
pub fn Tangent.hold(edit self, poles: [Complex]) {
  terms = terms_of(@form)
  conditions = poles.flat_map(pole => {
    sizes = @terms_at(pole)
    var slope = zero
    for k, term in terms {
      if term.point is some(point) { slope += sizes[k] / (pole - point).conj() }
    }

    // A far pole can also cross by way of infinity, so both of its parts are held.
    parts = @conditions(pole, List.filled(terms.size, zero), sizes.map(size => size / slope))
    copy parts.first_items(if pole.abs() > 10.0 { 2 } else { 1 })
  })

  @aim = @qr.constrained(@best, conditions)
  @gain = @best_gain - squared_distance(@aim, @best)
}

// Restates a condition at a pole, on each term's d and u, in the unknowns that were solved for.
fn Tangent.conditions(
  self,
  pole: Complex,
  on_values: [Complex],
  on_weights: [Complex],
) -> List<List<Complex>> {
  if not @form.is_mirrored { return [on_values + on_weights] }

  var row = List<Complex>()
  for half in [on_values, on_weights] {
    for j in 0..@form.node_count() {
      row += node_columns(@form, j, k => [half[k].conj()]).join([])
    }
  }

  (re, im) = (row.map(z => Complex { re: z.re }), row.map(z => Complex { re: z.im }))
  if pole.im == 0.0 { [re] } else { [re, im] }
}

fn Tangent.shape(self, coordinates: [Complex], share: F64) -> Barycentric {
  factors = node_unknowns(@form, @qr.solution(coordinates)[coordinates.size / 2..])
  weights = @form.node_weights()
  @form.with_weights(
    List.filled_by(factors.size, j => weights[j] * (factors[j] * share + (1.0 - share)))
  )
}
