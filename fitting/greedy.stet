// The AAA iteration: adopt the worst-fitted sample as a support point, and solve for new weights.

import ../numeric/complex { Complex, zero }
import ../numeric/roots { NoConvergence }
import ./barycentric { Barycentric }
import ./goal { Goal, Kind }
import ./loewner { Loewner }
import ./out_of_range { OutOfRange }
import ./samples { Sample, count_with_images }
import ./search { Search, Step }
import ./shortcut { shortcut_for }
import ./spurious { outliers }

// Takes steps until one is within the allowed error.
pub fn searched(samples: [Sample], tolerance: F64, max_support: Int, kind: Kind) -> Search
    fails OutOfRange | NoConvergence {
  require samples.size >= 1, max_support >= 1

  var search = Search(samples, tolerance, max_support, kind)
  goal = search.goal

  // A mirrored form starts as a constant, with no support point.
  var matrix = Loewner(samples, is_mirrored: kind.is_mirrored)
  if not kind.is_mirrored { matrix.adopt(farthest_from_mean(samples)) }
  loop {
    var next: Sample? = none, least = F64.infinity()
    for form in matrix.solutions() {
      invariant if next is some(sample) { not sample.is_among(matrix.support) }

      worst = form.worst_fitted(samples)
      step = Step { form, error: worst?.miss else 0.0 }
      if not is_degenerate(form, samples, goal) {
        search.steps.push(step)

        // Chasing rounding would end in a polynomial through every sample, which swings between
        // them.
        is_rounding = step.error <= goal.rounding and can_match_anything(form, samples)
        if step.error <= goal.allowed or is_rounding { return search }
      }

      if worst is some(found) and step.error <= least {
        least = step.error
        next = if form.is_mirrored {
          clear_of_image(found.sample, form, samples)
        } else {
          found.sample
        }
      }
    }

    if kind.is_mirrored and shortcut_for(search) is some(step) {
      place = search.steps.partition_point(other => other.form.degree() <= step.form.degree())
      search.steps.insert(place, step)
      if step.error <= goal.allowed { break }
    }

    if matrix.support.size >= max_support { break }
    matrix.adopt(next else break)
  }

  search
}

// Returns the sample to adopt for the worst-fitted one. Below a system's poles its response is
// level, and a support point there is all but repeated by its image, which would cost the weights
// their digits. So the point is taken from where the misses stop being level.
fn clear_of_image(worst: Sample, form: Barycentric, samples: [Sample]) -> Sample? {
  claim if result is some(sample) and not worst.is_among(form.support) {
    not sample.is_among(form.support)
  }

  if worst.point == zero and worst.can_be_mirrored() { return worst }

  miss = worst.value - form.at(worst.point)
  var edge = F64.infinity()
  for sample in samples {
    if sample.point.im < edge and form.miss(sample.point, sample.value - miss) > 0.1 * miss.abs() {
      edge = sample.point.im
    }
  }

  higher =
    samples.filter(sample => sample.point.im > worst.point.im and not sample.is_among(form.support))
  last =
    higher.filter(sample => sample.point.im < edge).max_by(sample => sample.point.im) else worst
  beyond = higher.filter(sample => sample.point.im >= edge).min_by(sample => sample.point.im)
  is_all_but_zero = beyond is some(sample)
    and 100.0 * last.point.im < sample.point.im
    and 100.0 * miss.im.abs() < miss.abs()
  if is_all_but_zero or not last.can_be_mirrored() { beyond } else { last }
}

// Some samples, such as three on a parabola, have no interpolant of the usual degree, and so one of
// them looks like an outlier. More support points mend that.
pub fn is_degenerate(form: Barycentric, samples: [Sample], goal: Goal) -> Bool fails NoConvergence {
  can_match_anything(form, samples) and not outliers(form, samples, goal).is_empty()
}

// With n poles a fit has 2n + 1 free parameters. A mirrored one's are real, and match a part each.
pub fn can_match_anything(form: Barycentric, samples: [Sample]) -> Bool {
  2 * form.degree() + 1 >= if form.is_mirrored { count_with_images(samples) } else { samples.size }
}

fn farthest_from_mean(samples: [Sample]) -> Sample {
  var mean = zero
  for sample in samples { mean += sample.value / F64(samples.size) }
  samples.max_by(sample => sample.value.distance_to(mean)) else panic("there is a sample")
}
