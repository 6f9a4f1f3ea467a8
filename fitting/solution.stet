// Runs the whole search on scaled samples, and gives its answers back in the caller's units. `fit`
// and `fit_system` share all of this.

import ../numeric/complex { Complex }
import ../numeric/roots { NoConvergence }
import ./barycentric { Barycentric }
import ./goal { Kind }
import ./greedy { searched }
import ./huge { Split }
import ./joining { joined_fit }
import ./out_of_range { OutOfRange }
import ./pinning { Pinned }
import ./poles { Pole, constant_of, poles_of, zeros_of }
import ./samples { Sample, are_distinct }
import ./scale { Scale }
import ./search { best_of }
import ./stable { admissible }

pub type Solution { scale: Scale, scaled: Pinned }

pub fn Solution.new(
  samples: [Sample],
  tolerance: F64,
  max_support: Int,
  kind: Kind,
  cleanup: Bool,
) -> Solution fails OutOfRange | NoConvergence {
  var split = if cleanup { Split.of(samples) } else { Split.whole(samples) }
  if kind.is_mirrored { split.ease_zero(samples, tolerance) }
  scaled = if cleanup {
    joined_fit(split, tolerance, max_support, kind)
  } else {
    Pinned { form: raw_fit(split.ordinary, tolerance, max_support, kind) }
  }

  Solution { scale: split.scale, scaled }
}

// Returns the search's best fit, spurious poles and all.
fn raw_fit(samples: [Sample], tolerance: F64, max_support: Int, kind: Kind) -> Barycentric
    fails OutOfRange | NoConvergence {
  search = searched(samples, tolerance, max_support, kind)
  admissible(best_of(search.steps).form, search)
}

// Returns the function to evaluate. The samples are those that the solution was made from.
pub fn Solution.through(self, samples: [Sample]) -> Barycentric fails OutOfRange {
  proved require are_distinct(samples)
  claim if succeeds {
    every node in result.support {
      any sample in samples { identical(node, sample) }
    }
  }

  form = @scaled.whole().through(samples)
  if not form.is_mirrored { return form }
  Barycentric.mirrored(form.support, form.weights, @scale.restore_far_node(form.far_node))
}

// A system's zeros and poles are listed only on and above the real line.
pub fn Solution.zeros(self) -> List<Complex> fails NoConvergence {
  @scale.restore_zeros(zeros_of(@scaled.form))
}

pub fn Solution.poles(self) -> List<Pole> fails NoConvergence {
  claim if succeeds {
    every pole in result { pole.location.is_finite() and not pole.is_flagged }
  }

  @scale.restore_poles(poles_of(@scaled.form, :precise))
}

// The number of poles, counting those that aren't listed.
pub fn Solution.degree(self) -> Int { @scaled.form.degree() }

// Only a system has one.
pub fn Solution.constant(self) -> F64 fails OutOfRange {
  @scale.restore_constant(constant_of(@scaled.form))
}
