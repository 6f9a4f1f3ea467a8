// Chooses the samples that a curve is made to pass through. A curve's support values are free, but
// the fit that a caller gets has to give back its support points' values exactly.

import ./barycentric { Barycentric }
import ./curve { Curve }
import ./mirrored_anchoring { anchored_with_images }
import ./reshape { moved, normalized }
import ./samples { Sample }

// Returns a form with the curve's poles that passes exactly through samples, and stays near the
// curve.
pub fn anchored(curve: Curve, samples: [Sample]) -> Barycentric {
  if curve.form.is_mirrored {
    anchored_with_images(curve.form, samples)
  } else {
    anchored_plainly(curve, samples)
  }
}

// A sample that the curve misses by less than this share of the usual miss is as good as on it.
const close_enough = 0.05

// The support points have to be samples that the curve nearly hits, and spread so that no cardinal
// function is large. Each in turn is moved to the sample where its cardinal function, divided by
// the miss there, is largest.
fn anchored_plainly(curve: Curve, samples: [Sample]) -> Barycentric {
  var form =
    curve.form.with_values(curve.form.support.map(node => samples[node.position_in(samples)].value))
  var merits = merits_of(curve, samples)
  for _ in 0..2 {
    for node in copy form.support {
      start = node.position_in(samples)
      var best = start, most = merits[start]
      for i, sample in samples {
        if sample.index == node.index { continue }
        merits[i] /= (sample.point - node.point).abs_squared()
        if merits[i] > most and sample.is_apart_from(form.support) {
          best = i
          most = merits[i]
        }
      }

      for i, sample in samples {
        if i != best {
          merits[i] *= (sample.point - samples[best].point).abs_squared()
        }
      }

      if best != start { form = moved(form, node, samples[best]) }
    }
  }

  normalized(form, false)
}

// Returns 1 / |denominator × miss|² at each sample, with the weight in place of the denominator at
// a support point. Dividing that by |z - zⱼ|² ranks the samples for support point j.
fn merits_of(curve: Curve, samples: [Sample]) -> List<F64> {
  j = curve.form.weights.find_max_by(weight => weight.abs_squared()) else panic("there is a weight")
  var merits = List.filled_by(samples.size, i => {
    offset = samples[i].point - curve.form.support[j].point
    (curve.cardinals[j][i] * offset).abs_squared() / curve.form.weights[j].abs_squared()
  })

  for k, node in curve.form.support {
    merits[node.position_in(samples)] = 1.0 / curve.form.weights[k].abs_squared()
  }

  floor = close_enough * close_enough * curve.squares / F64(samples.size)
  for i, miss in curve.misses { merits[i] /= miss.abs_squared() + floor }
  merits
}
