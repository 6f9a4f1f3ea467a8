// Changes a barycentric form's support points and poles, and leaves its other poles where they are.

import ../numeric/columns { divide, length }
import ../numeric/complex { Complex, zero }
import ./barycentric { Barycentric }
import ./samples { Sample }

// Multiplies the denominator by (z - pole) / (z - sample.point), which adds that support point.
pub fn with_pole(take form: Barycentric, pole: Complex, sample: Sample) -> Barycentric {
  proved require sample.is_apart_from(form.support)

  var weights = List<Complex>(), denominator = zero
  for j, node in form.support {
    denominator += form.weights[j] / (sample.point - node.point)
    weights.push(form.weights[j] * ((node.point - pole) / (node.point - sample.point)))
  }

  weights.push(denominator * (sample.point - pole))
  Barycentric(form.support + [sample], weights)
}

// Replaces a support point with another sample.
pub fn moved(take form: Barycentric, node: Sample, sample: Sample) -> Barycentric {
  proved require sample.is_apart_from(form.support)

  // A pole that's exactly on a support point leaves it no weight.
  j = form.support.find(node) else panic("the node is a support point")
  with_pole(form, node.point, sample).without_term(j)
}

// Divides the denominator by its factor for each of these poles, at the cost of the nearest support
// point.
pub fn without_poles(form: Barycentric, poles: [Complex]) -> Barycentric {
  var support = copy form.support, weights = copy form.weights
  for pole in poles {
    j = support.find_min_by(node => node.point.distance_to(pole))
      else panic("a support point is left")

    removed = support.remove(j)
    _ = weights.remove(j)
    for k, node in support {
      weights[k] = weights[k] * ((node.point - removed.point) / (node.point - pole))
    }
  }

  Barycentric(support, weights)
}

// Scales the weights to length 1. For real samples it also drops their imaginary parts, which are
// what rounding leaves when a pole and then its conjugate is added or removed.
pub fn normalized(form: Barycentric, is_real: Bool) -> Barycentric {
  var weights = form.weights.map(weight => if is_real { Complex { re: weight.re } } else { weight })
  divide(edit weights, length(weights))
  form.with_weights(weights)
}
