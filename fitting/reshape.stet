// Changes a barycentric form's support points and poles, and leaves its other poles where they are.
//
// In a mirrored form, a pole or a support point that isn't real comes and goes with its conjugate.

import ../numeric/columns { divide, length }
import ../numeric/complex { Complex, with_conjugates, zero }
import ./barycentric { Barycentric, FarNode }
import ./poles { real_denominator, real_numerator }
import ./samples { Sample, are_distinct, count_with_images }

// Multiplies the denominator by (z - pole) / (z - sample.point), which adds that support point.
pub fn with_pole(take form: Barycentric, pole: Complex, sample: Sample) -> Barycentric {
  proved require sample.is_apart_from(form.support)

  if form.is_mirrored {
    degree = form.degree() + with_conjugates([pole]).size
    has_room = count_with_images(form.support) >= degree
    return remade(
      form,
      if has_room { form.support } else { form.support + [sample] },
      degree,
      added: [pole],
    )
  }

  var weights = List<Complex>(), denominator = zero
  for j, node in form.support {
    denominator += form.weights[j] / (sample.point - node.point)
    weights.push(form.weights[j] * ((node.point - pole) / (node.point - sample.point)))
  }

  weights.push(denominator * (sample.point - pole))
  Barycentric(form.support + [sample], weights)
}

// Replaces a support point of a plain form with another sample. A mirrored one needs `remade`.
pub fn moved(take form: Barycentric, node: Sample, sample: Sample) -> Barycentric {
  proved require sample.is_apart_from(form.support)

  // A pole that's exactly on a support point leaves it no weight.
  j = form.support.find(node) else panic("the node is a support point")
  with_pole(form, node.point, sample).without_term(j)
}

// Divides the denominator by its factor for each of these poles, at the cost of the nearest support
// point.
pub fn without_poles(form: Barycentric, poles: [Complex]) -> Barycentric {
  if form.is_mirrored {
    if poles.is_empty() { return form }
    degree = form.degree() - with_conjugates(poles).size
    return remade(form, mirrored_support_without(form, poles), degree, removed: poles)
  }

  var support = copy form.support, weights = copy form.weights
  for pole in poles {
    j = support.find_min_by(node => node.point.distance_to(pole))
      else panic("a support point is left")

    removed = support.remove(j)
    _ = weights.remove(j)
    for k, node in support {
      weights[k] = weights[k] * ((node.point - removed.point) / (node.point - pole))
    }
  }

  Barycentric(support, weights)
}

// Gives up the support points that a mirrored form can spare without these poles. A pole shapes the
// response near its natural frequency, so those go first.
fn mirrored_support_without(form: Barycentric, poles: [Complex]) -> List<Sample> {
  claim are_distinct(result)

  var support = copy form.support, degree = form.degree()
  for pole in poles {
    degree -= with_conjugates([pole]).size
    while count_with_images(support) > degree + 1 {
      nearest = support.find_min_by(node => (node.point.im - pole.abs()).abs())
      _ = support.remove(nearest else panic("a support point is left"))
    }
  }

  support
}

// Returns a mirrored form through other support points, with some poles added and removed. With
// their images, there have to be as many points as poles, or one more.
pub fn remade(
  form: Barycentric,
  support: [Sample],
  degree: Int,
  added: [Complex] = [],
  removed: [Complex] = [],
) -> Barycentric {
  proved require are_distinct(support)
  require degree <= count_with_images(support) <= degree + 1

  nodes = support.map(node => node.point)
  has_far_node = count_with_images(support) == degree
  above = real_numerator(form).remade(nodes, has_far_node, added, removed)
  below = real_denominator(form).remade(nodes, has_far_node, added, removed)

  var weights = below.fractions.map(fraction => fraction.coefficient)
  unit = length(weights).hypot(below.constant else 0.0)
  divide(edit weights, unit)
  far_node = below.constant.map(weight => FarNode.adding(above.leading() / unit, weight / unit))
  Barycentric.mirrored(support, weights, far_node)
}

// Scales the weights to length 1. For real samples it also drops their imaginary parts, which are
// what rounding leaves when a pole and then its conjugate is added or removed.
pub fn normalized(form: Barycentric, is_real: Bool) -> Barycentric {
  var weights =
    form.node_weights().map(weight => if is_real { Complex { re: weight.re } } else { weight })
  divide(edit weights, length(weights))
  form.with_weights(weights)
}
