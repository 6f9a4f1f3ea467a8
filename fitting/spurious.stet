// Tells which poles may be spurious.
//
// To follow noise, a rational function pairs a pole with a zero so close that they cancel except at
// the nearest sample or two (a Froissart doublet). A true pole is felt by many samples.

import ../numeric/complex { Complex }
import ../numeric/roots { NoConvergence }
import ./barycentric { Barycentric }
import ./goal { Goal }
import ./poles { Pole, poles_of }
import ./samples { Sample }

// A pole is faint if it moves no more than this many samples by more than the noise.
const few = 3

// Returns the faint poles, faintest first. Poles that are equally faint share a group, so that a
// conjugate pair stays together.
pub fn faint_groups(poles: [Pole], samples: [Sample], noise: F64) -> List<List<Pole>> {
  var faint = List<(F64, Pole)>()
  for pole in poles {
    distances = smallest_distances(pole.location, samples, few + 1)
    effect = pole.strength() / distances[distances.size - 1]
    if effect <= noise { faint.push((effect, pole)) }
  }

  faint.sort_by(((effect, _)) => effect)
  faint.chunks_by(((effect, _)) => effect).map(group => group.map(((_, pole)) => pole))
}

// A kink or a branch point leaves a few faint poles among many others. Over a third means noise.
pub fn look_like_noise(poles: [Pole], samples: [Sample], noise: F64) -> Bool {
  count = faint_groups(poles, samples, noise).sum(group => group.size)
  count > few and 3 * count > poles.size
}

// A pole sits on a sample if it's this much closer to it than to the next.
const coincidence = 1e-6

// Returns the support points that the fit reaches only by a pole that sits on them, and has a
// negligible effect on every other sample. Such a fit is right at the point but not next to it.
pub fn outliers(form: Barycentric, samples: [Sample], goal: Goal) -> List<Sample>
    fails NoConvergence {
  poles_of(form).filter_map(pole => {
    next = try smallest_distances(pole.location, samples, 2).get(1)
    if pole.strength() / next > goal.negligible { return none }
    j = try form.support.find_where(sample => {
      sample.point.distance_to(pole.location) <= coincidence * next
    })

    sample = form.support[j]
    miss = form.without_term(j).miss(sample.point, sample.value)
    if miss > max(goal.allowed, goal.rounding) { sample } else { none }
  })
}

// Returns the distances from z to the nearest samples, in order.
fn smallest_distances(z: Complex, samples: [Sample], count: Size) -> List<F64> {
  var distances = List<F64>()
  for sample in samples {
    offset = z - sample.point
    if distances.size == count and offset.largest_part() >= distances[count - 1] { continue }
    distance = offset.abs()
    distances.insert(distances.partition_point(other => other <= distance), distance)
    distances.truncate(count)
  }

  distances
}
