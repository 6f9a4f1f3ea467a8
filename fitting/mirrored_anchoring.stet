// Chooses the samples that a mirrored curve is made to pass through.
//
// With the poles and the other nodes fixed, a support point and its image can add (a + bs) g(s) to
// the function, for any real a and b. Passing through a sample settles both, so each support point
// in turn is moved to the sample that leaves the least sum of squares.

import ../numeric/complex { Complex, one, zero }
import ./barycentric { Barycentric }
import ./mirror { terms_of }
import ./poles { real_denominator }
import ./reshape { remade }
import ./samples { Sample, are_distinct, count_with_images }

// Support points that crowd together magnify the noise, and no one move mends that. So they're
// first spread out, by moving each to where it acts most.
table Aim   | sweeps: Int {
  spreading | 2
  fitting   | 3
}

// Does the job of `anchored` for a mirrored form, whose support values may be free.
pub fn anchored_with_images(curve: Barycentric, samples: [Sample]) -> Barycentric {
  first = settled(curve, samples)
  second = settled(off_zero(curve, samples) else return first, samples)
  if second.worst_miss(samples) < first.worst_miss(samples) { second } else { first }
}

// A support point at 0 has no image, so it can only leave by trading with the far node.
fn off_zero(curve: Barycentric, samples: [Sample]) -> Barycentric? {
  var support = curve.support.filter(node => node.point != zero)
  if support.size == curve.support.size { return none }
  if count_with_images(support) < curve.degree() {
    free = samples.filter(sample => sample.is_apart_from(curve.support))
    support.push(try free.min_by(sample => sample.point.im))
  }

  remade(curve, support, curve.degree())
}

fn settled(curve: Barycentric, samples: [Sample]) -> Barycentric {
  var values = terms_of(curve)[..curve.node_count()].map(term => term.value)
  for j, node in curve.support { values[j] = samples[node.position_in(samples)].value }
  start = curve.with_values(values)

  var form = copy start
  for aim in Aim.all {
    // Crowded support points magnify rounding too, so misses that were measured with them are no
    // guide once they're spread out.
    var anchors = Anchors(form, samples)
    for _ in 0..aim.sweeps {
      for j in 0..start.support.size { anchors.improve(j, aim) }
    }

    shape = remade(start, anchors.support, start.degree())
    moved = shape.with_values(shape.support.map(node => node.value) + values[shape.support.size..])

    // The best place by least squares can be one that costs the form its digits.
    if aim is :spreading or moved.worst_miss(samples) <= 2.0 * form.worst_miss(samples) {
      form = moved
    }
  }

  form
}

type Anchors {
  samples: [Sample],
  support: List<Sample>,
  misses: List<Complex>,

  // At each sample, the reciprocal of the denominator, without the factor that's 0 at a support
  // point.
  heights: List<Complex>,
}
  claim are_distinct(@support)

fn Anchors.new(form: Barycentric, samples: [Sample]) -> Anchors {
  below = real_denominator(form)
  var heights = samples.map(sample => one / below.at(sample.point))
  for j, node in form.support {
    residue = if node.point == zero { one } else { form.weights[j] * node.point * 2.0 }
    heights[node.position_in(samples)] = one / residue
  }

  misses = samples.map(sample => sample.value - form.at(sample.point))
  Anchors { samples, support: form.support, misses, heights }
}

// Returns (s - z)(s - z̄) for a sample s and a node z, or 1 in place of 0.
fn factor(sample: Sample, node: Sample) -> F64 {
  if sample.index == node.index { return 1.0 }
  (node.point.im - sample.point.im) * (node.point.im + sample.point.im)
}

fn Anchors.improve(edit self, j: Size, aim: Aim) {
  node = @support[j]
  if node.point == zero { return }
  var g = List.filled_by(@samples.size, i => @heights[i] / factor(@samples[i], node))
  for k, other in @support {
    if k != j { g[other.position_in(@samples)] = zero }
  }

  place = match aim {
    :spreading => List
      .filled_by(g.size, i => g[i].abs_squared() * @samples[i].point.im)
      .find_max_by(area => area)
    :fitting => @best_place(g)
  }

  i = place else return
  sample = @samples[i]
  if sample.point == zero or not sample.is_apart_from(@support) { return }

  (a, b) = reaching(sample, @misses[i], g[i])
  for k, other in @samples {
    @misses[k] -= g[k] * (other.point * b + a)
    @heights[k] = @heights[k] * (factor(other, sample) / factor(other, node))
  }

  @support[j] = sample
}

// Along the imaginary axis, g and sg are at right angles, so a and b each have a cost of their own.
fn Anchors.best_place(self, g: [Complex]) -> Size? {
  var a_cost = 0.0, b_cost = 0.0, a_pull = 0.0, b_pull = 0.0
  for i, sample in @samples {
    pull = g[i].conj() * @misses[i]
    a_cost += g[i].abs_squared()
    b_cost += (g[i] * sample.point.im).abs_squared()
    a_pull += pull.re
    b_pull += pull.im * sample.point.im
  }

  var best: Size? = none, least = F64.infinity()
  for i, sample in @samples {
    (a, b) = reaching(sample, @misses[i], g[i])
    cost = a_cost * (a - a_pull / a_cost).powi(2) + b_cost * (b - b_pull / b_cost).powi(2)
    if cost < least {
      best = i
      least = cost
    }
  }

  best
}

// Returns the a and b that take up a sample's miss. They aren't finite if none do, or at 0.
fn reaching(sample: Sample, miss: Complex, g: Complex) -> (F64, F64) {
  ratio = miss * g.reciprocal()
  (ratio.re, ratio.im / sample.point.im)
}
