// Reaches the huge samples that a fit misses only by the rounding of their points.
//
// Merged sweeps can put two samples on one pole, a last bit apart. Rounding then decides their
// values, and no one pole gives both. A support point with no weight gives its own value, and
// changes the function nowhere else.

import ../numeric/complex { zero }
import ./barycentric { Barycentric }
import ./huge { is_huge }
import ./samples { Sample, largest_magnitude }

// Rounding can move a scaled point this far.
const rounding = 16.0 * F64.epsilon()

// Each support point that this adds is a root of both the numerator and the denominator. So take
// the poles and zeros from the form that was passed in.
pub fn pinned(form: Barycentric, huge: [Sample], tolerance: F64, max_support: Int) -> Barycentric {
  allowed = tolerance * largest_magnitude(huge)
  on_poles = form.support.filter(is_huge)
  var whole = copy form
  for sample in huge {
    if whole.support.size >= max_support { break }
    miss = form.miss(sample.point, sample.value)
    if miss <= allowed or not sample.is_apart_from(whole.support) { continue }

    // Moving a point by a share of its distance from a pole changes its value by about that share.
    share = min(miss / sample.value.abs(), 1.0)
    if on_poles.any(node => share * node.point.distance_to(sample.point) <= rounding) {
      whole = Barycentric(whole.support + [sample], whole.weights + [zero])
    }
  }

  whole
}
