// Reaches the huge samples that a fit misses only by the rounding of their points.
//
// Merged sweeps can put two samples on one pole, a last bit apart. Rounding then decides their
// values, and no one pole gives both. And a fit that's down to rounding may be too brittle to have
// its pole moved at all. A support point with no weight gives its own value, and changes the
// function nowhere else.

import ../numeric/complex { Complex, zero }
import ./barycentric { Barycentric }
import ./samples { Sample }

// The poles and zeros are the form's, since a pin is a root of both numerator and denominator.
pub data Pinned { form: Barycentric, pins: List<Sample> = [] }

// Returns the form with a support point for each pin.
pub fn Pinned.whole(self) -> Barycentric {
  var form = copy @form
  for pin in @pins {
    if pin.is_apart_from(form.support) { form = form.with_term(pin, zero) }
  }

  form
}

// Rounding can move a scaled point this far.
const rounding = 16.0 * F64.epsilon()

// Whether rounding accounts for the miss. Moving a point by a share of its distance from a pole
// changes its value by about that share.
pub fn is_rounding(miss: F64, sample: Sample, poles: [Complex]) -> Bool {
  size = sample.value.abs()
  share = if miss < size { miss / size } else { 1.0 }
  poles.any(pole => share * pole.distance_to(sample.point) <= rounding)
}
