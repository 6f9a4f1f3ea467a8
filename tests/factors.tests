// Checks a fit's poles, residues and zeros against the function that `at` evaluates.
//
// A rational function is a constant times Π (z - zero) / Π (z - pole). So if that product matches
// `at`, no root is misplaced, missing or extra, and the residues can be read off it.

import aaa { Complex, Fit }
import ./helpers { real }

// This is far below the noise in any test, so the roots of another fit of the same samples fail.
const agreement = 1e-9

pub fn expect_own_roots(fit: Fit, points: [Complex]) {
  // A pole can be within rounding of a sample, where the product has no digits. So it's tried
  // between them.
  probes = List.filled_by(points.size - 1, i => points[i] + (points[i + 1] - points[i]) * 0.37)
  peak = probes.max_by(z => fit.at(z).abs()) else panic("there are two points")
  height = fit.at(peak).abs()
  gain = fit.at(peak) / product(fit, peak)
  for z in probes {
    expect fit.at(z).distance_to(gain * product(fit, z)) <= agreement * height
  }

  // A faint pole's residue only has to be right as far as it's felt.
  for k, pole in fit.poles {
    residue = gain * product(fit, pole.location, k)
    distance = probes.map(z => z.distance_to(pole.location)).min() else panic("there is a probe")
    expect pole.residue.distance_to(residue) <= agreement * (residue.abs() + height * distance)
  }
}

fn product(fit: Fit, z: Complex, skipped_pole: Size? = none) -> Complex {
  var so_far = real(1.0)
  for zero in fit.zeros { so_far = so_far * (z - zero) }
  for k, pole in fit.poles {
    if k != skipped_pole { so_far = so_far / (z - pole.location) }
  }

  so_far
}
