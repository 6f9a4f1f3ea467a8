// Tells which poles may be spurious.
//
// To follow noise, a rational function pairs a pole with a zero so close that they cancel except at
// the nearest sample or two (a Froissart doublet). A true pole is felt by many samples.

import ../numeric/complex { Complex }
import ../numeric/roots { NoConvergence }
import ./barycentric { Barycentric }
import ./goal { Goal }
import ./poles { Pole, poles_of }
import ./reshape { without_poles }
import ./samples { Sample }

// A pole is faint if it moves no more than this many samples by more than the noise.
const few = 3

// Returns the faint poles, faintest first. Poles that are equally faint share a group, so that a
// conjugate pair stays together.
pub fn faint_groups(poles: [Pole], samples: [Sample], noise: F64) -> List<List<Pole>> {
  var faint = List<(F64, Pole)>()
  for pole in poles {
    distances = smallest_distances(pole.location, samples, few + 1)
    effect = pole.strength() / distances[distances.size - 1]
    if effect <= noise { faint.push((effect, pole)) }
  }

  faint.sort_by(((effect, _)) => effect)
  faint.chunks_by(((effect, _)) => effect).map(group => group.map(((_, pole)) => pole))
}

// A kink or a branch point leaves a few faint poles among many others. Over a third means noise.
pub fn look_like_noise(poles: [Pole], samples: [Sample], noise: F64) -> Bool {
  count = faint_groups(poles, samples, noise).sum(group => group.size)
  count > few and 3 * count > poles.size
}

// Drops the faint poles if they look like noise, and leaves the others where they are. A refit
// starts from this, since pruning such a crowd one by one would be slow.
pub fn without_faint_crowd(form: Barycentric, samples: [Sample], noise: F64) -> Barycentric
    fails NoConvergence {
  poles = poles_of(form)
  if not look_like_noise(poles, samples, noise) { return form }
  without_poles(form, faint_groups(poles, samples, noise).join([]).map(pole => pole.location))
}

// A pole sits on a sample if it's this much closer to it than to the next.
const coincidence = 1e-6

// Returns the samples that the fit reaches only by a pole that sits on them, and that the values
// don't bear out. Such a fit is right at the point but not next to it.
pub fn outliers(form: Barycentric, samples: [Sample], goal: Goal) -> List<Sample>
    fails NoConvergence {
  sitting = poles_of(form).filter_map(pole => SittingPole.of(pole, samples))
  if sitting.is_empty() { return [] }

  // A sample that's on a true pole dwarfs the rest, and would make every pole seem weak. So these
  // poles are judged by the other values, after the top few.
  suspects = sitting.map(pole => pole.sample)
  others = samples.filter(sample => not sample.is_among(suspects))
  if others.is_empty() { return [] }
  sizes = others.map(sample => sample.value.abs()).sorted()
  high = sizes[max(sizes.size - 4, sizes.size / 2)]

  sitting.filter_map(pole => {
    if pole.is_shown(high, goal) { return none }
    miss = without_poles(form, [pole.location]).miss(pole.sample.point, pole.sample.value)
    if miss > max(goal.allowed, goal.rounding) { pole.sample } else { none }
  })
}

// A pole, the sample that it sits on, and how far it moves the next one.
type SittingPole { location: Complex, sample: Sample, effect: F64 }

fn SittingPole.of(pole: Pole, samples: [Sample]) -> SittingPole? {
  [nearest, next] = smallest_distances(pole.location, samples, 2) else return none
  if nearest > coincidence * next { return none }
  sample = samples.min_by(sample => sample.point.distance_to(pole.location))
    else panic("there are two samples")

  SittingPole { location: pole.location, sample, effect: pole.strength() / next }
}

// Whether the values bear the pole out, where the other samples' are about this high. It has to be
// felt at the next sample, and far more at its own. Values of zero show no pole at all.
fn SittingPole.is_shown(self, high: F64, goal: Goal) -> Bool {
  high > 0.0
    and @effect > goal.negligible * high
    and 100.0 * min(@effect, high) <= @sample.value.abs() + high
}

pub fn distance_to_nearest(z: Complex, samples: [Sample]) -> F64 {
  smallest_distances(z, samples, 1)[0]
}

// Returns the distances from z to the nearest samples, in order.
fn smallest_distances(z: Complex, samples: [Sample], count: Size) -> List<F64> {
  var distances = List<F64>()
  for sample in samples {
    offset = z - sample.point
    if distances.size == count and offset.largest_part() >= distances[count - 1] { continue }
    distance = offset.abs()
    distances.insert(distances.partition_point(other => other <= distance), distance)
    distances.truncate(count)
  }

  distances
}
