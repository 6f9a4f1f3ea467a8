// The function with given poles that fits the samples best, by least squares.
//
// It's a barycentric form whose support values are free, so that it needn't pass through any
// sample's noise. It's the sum of those values gⱼ times the cardinal functions
//
//     ℓⱼ(z) = wⱼ / (z - zⱼ)  /  Σ wₖ / (z - zₖ)

import ../numeric/columns { dot, subtract_multiple }
import ../numeric/complex { Complex, one, zero }
import ../numeric/qr { Qr }
import ./barycentric { Barycentric }
import ./mirror { node_columns, node_unknowns, terms_of }
import ./reshape { normalized, with_pole }
import ./samples { Sample, are_real }

pub type Curve {
  pub readonly form: Barycentric,

  // Each sample's value less the curve's, and the sum of their squares.
  pub readonly misses: List<Complex>,
  pub readonly squares: F64,

  // Each term's cardinal function at each sample, and those columns factored, with a last row of
  // zeros that a Tangent needs.
  pub readonly cardinals: List<List<Complex>>,
  pub readonly qr: Qr,
}

// The curve has the shape's support points and poles. The shape's values don't matter.
pub fn Curve.new(samples: [Sample], shape: Barycentric) -> Curve {
  form = normalized(shape, are_real(samples))
  cardinals = cardinals_at(samples, form)
  var qr = Qr.new(samples.size + 1, has_real_unknowns: form.is_mirrored)
  for j in 0..form.node_count() {
    for column in node_columns(form, j, k => cardinals[k] + [zero]) { qr.push(column) }
  }

  var misses = samples.map(sample => sample.value)
  fitted = form.with_values(node_unknowns(form, qr.solution(qr.coordinates(misses + [zero]))))
  for k, term in terms_of(fitted) { subtract_multiple(edit misses, term.value, cardinals[k]) }

  squares = dot(misses, misses).re
  Curve { form: fitted, misses, squares, cardinals, qr }
}

fn cardinals_at(samples: [Sample], form: Barycentric) -> List<List<Complex>> {
  terms = terms_of(form)
  var columns = terms.map(term => {
    point = term.point else return List.filled(samples.size, term.weight)
    samples.map(sample => term.weight * (sample.point - point).reciprocal())
  })

  var denominators = List.filled(samples.size, zero)
  for column in columns { subtract_multiple(edit denominators, -one, column) }
  factors = denominators.map(denominator => denominator.reciprocal())
  for edit column in columns {
    for i, factor in factors { column[i] = column[i] * factor }
  }

  for j, node in form.support {
    i = node.position_in(samples)
    for k in 0..columns.size {
      columns[k][i] = if k == j { one } else { zero }
    }
  }

  columns
}

// The number of support points.
pub fn Curve.size(self) -> Size { @form.support.size }

pub fn Curve.worst_miss(self) -> F64 {
  var worst = 0.0
  for miss in @misses { worst = max(worst, miss.abs_squared()) }
  worst.sqrt()
}

// Returns the furthest that the two curves are apart at a sample.
pub fn Curve.distance_to(self, other: Curve) -> F64 {
  var furthest = 0.0
  for i, miss in @misses {
    furthest = max(furthest, (miss - other.misses[i]).abs_squared())
  }

  furthest.sqrt()
}

// Returns how many times more a pole could gain by luck where the two curves differ, than if the
// misses were independent and alike everywhere. They may be larger there, or run alike from one
// sample to the next, as rounding errors do where the values change slowly.
pub fn Curve.unevenness(self, other: Curve) -> F64 {
  var total = 0.0, squares = 0.0, sums = 0.0, differences = 0.0
  for i, miss in @misses {
    weight = (miss - other.misses[i]).abs_squared()
    neighbor = @misses[if i == 0 { 1 } else { i - 1 }]
    total += weight
    squares += weight * miss.abs_squared()
    sums += weight * (miss + neighbor).abs_squared()
    differences += weight * (miss - neighbor).abs_squared()
  }

  (squares / total) / (@squares / F64(@misses.size)) * max(1.0, sums / differences)
}

// Returns the curve with two more poles, one on each side of the worst-fitted sample, at the
// distance where their peak matches the misses best. For real samples they're conjugates. It's none
// if no points are left to support them.
pub fn Curve.grown(self, samples: [Sample]) -> Curve? {
  worst = samples[@misses.find_max_by(miss => miss.abs_squared()) else panic("there is a sample")]
  center = worst.point

  // The points are scaled, so these widths go from under one gap to about all of them.
  neighbor = try nearest(samples, center, [worst])
  var spans: List<Complex> = [neighbor.point - center]
  while spans[spans.size - 1].largest_part() < 1.0 { spans.push(spans[spans.size - 1] * 3.0) }
  widths = spans.map(span => span * 0.3)
  across = Complex { re: 0.0, im: 1.0 }
  width = widths.max_by(along => {
    @explained(samples, center + along * across) + @explained(samples, center - along * across)
  }) else panic("there is a first width")

  var shape = copy @form
  for along in [width, -width] {
    shape = try with_pole_near(shape, center + along * across, center + along * 0.4, samples)
  }

  Curve(samples, shape)
}

// Adds a pole, with the free sample that's nearest to a place as its support point, if there is
// one.
pub fn with_pole_near(
  form: Barycentric,
  pole: Complex,
  place: Complex,
  samples: [Sample],
) -> Barycentric? {
  // A sample at 0 has no image, so it can't support a pair.
  unfit = samples.filter(sample => form.is_mirrored and sample.point == zero)
  with_pole(form, pole, try nearest(samples, place, form.support + unfit))
}

// Returns how much of the sum of squares a multiple of 1 / (z - pole) would take away.
fn Curve.explained(self, samples: [Sample], pole: Complex) -> F64 {
  peak = samples.map(sample => (sample.point - pole).reciprocal())
  dot(peak, @misses).abs_squared() / dot(peak, peak).re
}

fn nearest(samples: [Sample], z: Complex, except: [Sample]) -> Sample? {
  claim if result is some(sample) { sample.is_apart_from(except) }

  free = samples.filter(sample => sample.is_apart_from(except))
  free.min_by(sample => (sample.point - z).largest_part())
}
