// A rational function in barycentric form:
//
//     r(z) = Σ wⱼ fⱼ / (z - zⱼ)  /  Σ wⱼ / (z - zⱼ)
//
// It passes through each support point (zⱼ, fⱼ) whatever the weights wⱼ are.
//
// A system's form is mirrored. Its support points are on the imaginary axis, from 0 up, and each
// adds a second term to both sums, with the conjugates of its point, value and weight. So r is
// real.

import ../numeric/complex { Complex, zero }
import ./samples { Sample, are_distinct, count_with_images }

// A node at infinity, which adds its weight to the lower sum, and its weight times its value to the
// upper one. Mirrored support points add poles two at a time, and this adds one.
pub data FarNode { weight: F64, value: F64 }

// Returns the node that adds these to the upper and the lower sum. A negligible weight stands in
// for 0, which no value would bring up to the first.
pub fn FarNode.adding(above: F64, below: F64) -> FarNode {
  weight = if below.abs() < 1e-100 { 1e-100 } else { below }
  FarNode { weight, value: above / weight }
}

pub type Barycentric {
  pub readonly support: List<Sample>,
  pub readonly weights: List<Complex>,
  pub readonly is_mirrored: Bool = false,
  pub readonly far_node: FarNode? = none,  // Only a mirrored form has one.
} where support.size == weights.size
  claim are_distinct(@support)

pub fn Barycentric.new(take support: List<Sample>, take weights: List<Complex>) -> Barycentric {
  proved require are_distinct(support)

  Barycentric { support, weights }
}

pub fn Barycentric.mirrored(
  take support: List<Sample>,
  take weights: List<Complex>,
  far_node: FarNode?,
) -> Barycentric {
  proved require are_distinct(support)

  Barycentric { support, weights, is_mirrored: true, far_node }
}

// The number of poles, counting any at infinity.
pub fn Barycentric.degree(self) -> Int {
  nodes = if @is_mirrored { count_with_images(@support) } else { @support.size }
  if @far_node is none { nodes - 1 } else { nodes }
}

// The nodes are the support points, and then any far node.
pub fn Barycentric.node_count(self) -> Size { @support.size + Int(@far_node is not none) }

pub fn Barycentric.node_weights(self) -> List<Complex> {
  if @far_node is some(far) { @weights + [Complex { re: far.weight }] } else { @weights }
}

// There's a weight for each node.
pub fn Barycentric.with_weights(self, weights: [Complex]) -> Barycentric {
  require weights.size == @node_count()

  far_node = @far_node.map(far => FarNode { ..far, weight: weights[@support.size].re })
  Barycentric { ..self, weights: weights[..@support.size], far_node }
}

// Returns the form with the same poles that has these values at its nodes.
pub fn Barycentric.with_values(self, values: [Complex]) -> Barycentric {
  support = List.filled_by(@support.size, j => Sample { ..@support[j], value: values[j] })
  far_node = @far_node.map(far => FarNode { ..far, value: values[@support.size].re })
  Barycentric { ..self, support, far_node }
}

// Returns the form with the same weights, through the samples that this one's were scaled from.
pub fn Barycentric.through(self, originals: [Sample]) -> Barycentric {
  proved require are_distinct(originals)
  claim every sample in result.support {
    any original in originals { identical(sample, original) }
  }

  Barycentric { ..self, support: @support.map(node => originals[node.index]) }
}

// The result isn't finite at a pole, or if z isn't finite.
pub fn Barycentric.at(self, z: Complex) -> Complex {
  claim every sample in @support {
    if sample.point == z { identical(result, sample.value) }
  }

  if @support.first_where(sample => sample.point == z) is some(sample) { return sample.value }
  if @is_mirrored and @support.first_where(sample => sample.point == z.conj()) is some(sample) {
    return sample.value.conj()
  }

  if z.largest_part() <= 1e290 { return @between(@support, z, 1.0) }

  // Only a huge z can be too far from a support point for a float. Halving both changes no ratio.
  halved = @support.map(sample => Sample { ..sample, point: sample.point * 0.5 })
  @between(halved, z * 0.5, 0.5)
}

// The support points and z have both been multiplied by the scale.
fn Barycentric.between(self, support: [Sample], z: Complex, scale: F64) -> Complex {
  // Distances are measured in units of the smallest, which cancels out of the ratio. Then no term
  // overflows, however close z is to a support point and whatever the scale of the points.
  upper = if @is_mirrored { z.upper() } else { z }
  var nearest = F64.infinity()
  for sample in support {
    nearest = min(nearest, (upper - sample.point).largest_part())
  }

  per_unit = 1.0 / max(nearest, F64.smallest_normal())

  (above, below) = sums(support, @weights, z, per_unit)
  if not @is_mirrored { return above / below }
  if not z.is_finite() { return z }

  // Summing the images apart makes the values at z and at its conjugate exact conjugates.
  (images_above, images_below) = sums(support, @weights, z.conj(), per_unit)
  (numerator, denominator) = (above + images_above.conj(), below + images_below.conj())
  far = @far_node else return numerator / denominator
  weight = far.weight / per_unit / scale
  if weight.abs() <= 1.0 {
    return (numerator + weight * far.value) / (denominator + weight)
  }

  (numerator / weight + far.value) / (denominator / weight + 1.0)
}

inline fn sums(
  support: [Sample],
  weights: [Complex],
  z: Complex,
  per_unit: F64,
) -> (Complex, Complex) {
  require support.size == weights.size

  var numerator = zero, denominator = zero
  for j, sample in support {
    offset = (z - sample.point) * per_unit
    square = offset.abs_squared()
    if square == F64.infinity() { continue }  // This term is under 1e-154 of its weight.
    term = weights[j] * offset.conj() * (1.0 / square)
    numerator += term * sample.value
    denominator += term
  }

  (numerator, denominator)
}

// Returns how far the function is from a value, which is infinite if it has a pole at the point.
pub fn Barycentric.miss(self, point: Complex, value: Complex) -> F64 {
  spec plain = @at(point).distance_to(value)
  claim result == if plain >= 0.0 { plain } else { F64.infinity() }

  miss_between(@at(point), value)
}

pub fn miss_between(fitted: Complex, value: Complex) -> F64 {
  distance = fitted.distance_to(value)
  if distance >= 0.0 { distance } else { F64.infinity() }
}

pub data Worst { sample: Sample, miss: F64 }

// Returns the worst-fitted of the samples that aren't support points, or none if they all are.
pub fn Barycentric.worst_fitted(self, samples: [Sample]) -> Worst? {
  claim if result is some(worst) { not worst.sample.is_among(@support) }

  var worst: Worst? = none
  for sample in samples {
    miss = @miss(sample.point, sample.value)
    if worst is some(so_far) and miss <= so_far.miss { continue }
    if not sample.is_among(@support) { worst = Worst { sample, miss } }
  }

  worst
}

pub fn Barycentric.worst_miss(self, samples: [Sample]) -> F64 {
  @worst_fitted(samples)?.miss else 0.0
}

// Adds a support point, and leaves the other weights as they are.
pub fn Barycentric.with_term(take self, sample: Sample, weight: Complex) -> Barycentric {
  proved require sample.is_apart_from(@support)

  Barycentric { ..self, support: @support + [sample], weights: @weights + [weight] }
}

// Drops one support point, and leaves the other weights as they are.
pub fn Barycentric.without_term(self, j: Size) -> Barycentric {
  var support = copy @support, weights = copy @weights
  _ = support.remove(j)
  _ = weights.remove(j)
  Barycentric { ..self, support, weights }
}
