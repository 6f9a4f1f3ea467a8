// Moves the poles that a system can't have: those at infinity, and unless it may be unstable, those
// right of the imaginary axis. The form still passes through its support points.

import ../numeric/complex { Complex, with_conjugates }
import ../numeric/roots { NoConvergence }
import ./barycentric { Barycentric }
import ./goal { Kind }
import ./poles { places_of_poles }
import ./reshape { remade }
import ./spurious { distance_to_nearest }

// A pole that's this far from the scaled samples can still be told from one at infinity.
pub const furthest = 1e13

// Rounding the weights can undo a slight move, so each round moves the poles further.
const max_rounds = 25

// Returns a form of this kind with no pole far beyond the reach, or none if rounding or overflow
// prevents it.
pub fn tamed(form: Barycentric, kind: Kind, reach: F64 = furthest) -> Barycentric? {
  if not kind.is_mirrored { return form }

  var shape = copy form
  for round in 0..max_rounds {
    if not shape.node_weights().all(weight => weight.is_finite()) { break }
    push = F64(3.0).powi(round)
    poles = places_of_poles(shape) catch NoConvergence(_) { break }
    near = poles.filter(pole => pole.abs() <= 3.0 * reach)
    kept = if kind is :stable { reflected(near, shape, push) } else { near }
    wanted = kept + far_poles(shape.degree() - with_conjugates(near).size, reach / push)
    if wanted == poles { return shape }

    added = wanted.filter(pole => not poles.has(pole))
    removed = poles.filter(pole => not wanted.has(pole))
    shape = remade(shape, shape.support, shape.degree(), added, removed)
  }

  none
}

// Returns the poles with each unstable one reflected, which keeps its distance from every sample.
fn reflected(poles: [Complex], form: Barycentric, push: F64) -> List<Complex> {
  var moved = copy poles
  for pole in poles.filter(pole => pole.re > 0.0) {
    gap = distance_to_nearest(pole, form.support)
    twin = moved.first_where(other => is_split(pole, other, gap))
    center = if twin is some(other) { (pole + other) * 0.5 } else { pole }
    place = Complex { re: -push * max(center.re.abs(), F64.epsilon() * gap), im: center.im }
    var places: List<Complex> = [place]
    if twin is some(other) {
      along = Complex { re: 0.0, im: 0.5 * pole.distance_to(other) * push.sqrt() }
      places = [place + along, place - along].filter(z => z.im >= 0.0)
    }

    moved = moved.filter(other => other != pole and other != twin) + places
  }

  moved
}

// Whether an error has split a double pole, on the axis or at infinity, into these two on either
// side. Turning that split along the axis costs about as much as the error, and reflecting one of
// them costs its square root.
fn is_split(pole: Complex, other: Complex, gap: F64) -> Bool {
  are_together = if pole.im == 0.0 {
    other.im == 0.0
  } else {
    pole.distance_to(other) < min(gap, 0.1 * pole.im)
  }

  are_together and (pole.re + other.re).abs() < 0.5 * pole.re
}

// Returns stable stand-ins for this many poles at infinity.
fn far_poles(count: Int, reach: F64) -> List<Complex> {
  if count == 0 { return [] }
  radius = reach.pow(1.0 / F64(count))
  pairs = List.filled_by(count / 2, k => Complex { re: -1.0, im: radius / F64(k + 1) })
  pairs + List.filled(count % 2, Complex { re: -radius })
}
