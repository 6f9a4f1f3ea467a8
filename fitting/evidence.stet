// Tells whether a fit of the ordinary samples bears a huge one out.

import ../numeric/roots { NoConvergence }
import ./barycentric { Barycentric }
import ./poles { Pole, poles_of }
import ./samples { Sample }
import ./spurious { distance_to_nearest }

// A fit, its worst miss, and its poles.
pub type Evidence { form: read Barycentric, error: F64, sightings: List<Sighting> }

// A pole, and how far it is from the nearest ordinary sample.
type Sighting { pole: Pole, gap: F64 }

// Returns how far the pole is from a huge sample, as a share of the gap.
fn Sighting.offset(self, huge: Sample) -> F64 { @pole.location.distance_to(huge.point) / @gap }

pub fn Evidence.new(form: Barycentric, ordinary: [Sample]) -> Evidence fails NoConvergence {
  sightings = poles_of(form).map(pole => {
    Sighting { pole, gap: distance_to_nearest(pole.location, ordinary) }
  })

  Evidence { form, error: form.worst_miss(ordinary), sightings }
}

// Whether the fit predicts the sample's value, or has a pole on it as far as the fit can tell. That
// pole has to move an ordinary sample by more than noise could have.
pub fn Evidence.bears_out(self, huge: Sample, noise: F64) -> Bool {
  if @form.miss(huge.point, huge.value) < 0.5 * huge.value.abs() { return true }

  // An error splits a multiple pole into several, whose offsets multiply to that of a single one.
  var offset = 1.0, effect = 0.0
  for sighting in @beside(huge) {
    offset *= sighting.offset(huge)
    effect = max(effect, sighting.pole.strength() / sighting.gap)
  }

  // The poles that trace a kink come within a tenth of the gap. So one that's as far off as that
  // only counts if the fit is too rough to place it better, as it is at an end of noisy samples.
  doubt = 1000.0 * @error / effect
  effect > noise and offset <= doubt.clamp(0.01, 0.2)
}

// Returns how many poles are at least twice as close to the sample as to any ordinary one.
pub fn Evidence.count_beside(self, huge: Sample) -> Size { @beside(huge).size }

fn Evidence.beside(self, huge: Sample) -> List<Sighting> {
  @sightings.filter(sighting => sighting.offset(huge) <= 0.5)
}
